// A garden that's dated after today means that a clock was wrong, and only she can tell which.
import locale
import ../garden
import ./words

pub view DateNotice() {
  if garden.network.date <= garden.today { return }

  <p class="alert warning" role="alert">
    "This garden was saved on {words.date(0)}, but this device says that it's {locale.date(garden.today)}. "
    "If the device is right, every date below is too late, and the charges need checking. "
    <button class="link" on.click={count_from_today()}>"Count from today"</button>
  </p>
}

fn count_from_today() {
  garden.change(it => it.set_charges(garden.today, it.sensors.map(sensor => sensor.charge_nah)))
}
