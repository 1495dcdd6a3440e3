// What the selected sensor does on the day that's showing, and whom it relays for.
import icons { Icon }
import locale
import ../garden
import ../rules/snapshot { Snapshot }
import ./battery_change { BatteryChange }
import ./dialogs
import ./words

pub view SensorCard(now: Snapshot) {
  (sensor, traffic) = (now.sensor, now.traffic)
  relays_for = garden.network.branch(now.id)[1..].map(id => garden.network.name(id))

  <article class="sensor-card" aria-label={sensor.name}>
    <header>
      <h3>{sensor.name}</h3>
      <div class="buttons">
        <button
          class="small"
          on.click={garden.change(it => it.switch(now.id, is_off: not sensor.is_off))}
        >
          <Icon name={icons.power}/>
          if sensor.is_off { "Switch on" } else { "Switch off" }
        </button>
        <button class="small" on.click={dialogs.open(:sensor(now.id))}>
          <Icon name={icons.pencil}/>"Edit"
        </button>
      </div>
    </header>
    <dl>
      <dt>"Battery"</dt>
      <dd>
        {words.battery(sensor)}
        if now.flat_day == 0 { ". Already flat" } else { ", flat by {words.date(now.flat_day)}" }
      </dd>
      <dt>"Each day"</dt>
      <dd>
        "{words.messages(traffic.own)} of its own, {words.messages(traffic.forwarded)} forwarded, "
        "{words.messages(traffic.retries)} retried"
      </dd>
      <dt>"Relays for"</dt>
      <dd>
        if relays_for.is_empty() { "No other sensor" } else { {locale.list(relays_for)} }
      </dd>
    </dl>
    <BatteryChange key="{garden.network.id} {now.id}" sensors={[sensor]} label="Fresh battery"/>
  </article>
}
