// What shows before she has a garden of her own.
import icons { Icon }
import ../garden
import ../rules/sensor { house }
import ./dialogs
import ./garden_menu { load_example, start_empty }

pub view ExampleNotice() {
  <p class="example-notice" class.danger={garden.is_unreadable}>
    if garden.is_unreadable { "Your saved garden couldn't be read. " }
    "This is an example to play with. "
    <button class="link" on.click={start_empty()}>"Start your own"</button>
  </p>
}

pub view EmptyGarden() {
  <section class="panel welcome">
    <Icon name={icons.sprout}/>
    <h2>"Nothing planted yet"</h2>
    <p>
      "Begin with a sensor that the house hears directly. Then nest the farther ones under the "
      "sensors that relay for them, to see whose battery dies first."
    </p>
    <button class="primary" on.click={dialogs.open(:new_sensor(house))}>
      "Add the first sensor"
    </button>
    <button class="link" on.click={load_example()}>"See an example"</button>
  </section>
}
