// Which form is open. Any view can open one, and only one is open at a time.
import widgets/dialog
import ../garden
import ../rules/draft { draft_of, draft_under }
import ../rules/sensor { Id }
import ../rules/network { Pair }
import ./link_form { EditLinkForm, MoveForm, NewLinkForm }
import ./radio_form { RadioForm }
import ./sensor_form { SensorForm }

pub type Form =
  | new_sensor(relay: Id)
  | sensor(Id)
  | new_link(sensor: Id)
  | link(Pair)
  | move(sensor: Id, relay: Id, before: Id?)
  | radio

var form: Form? = none
var garden_id = ""

pub fn open(chosen: Form) {
  @form = chosen
  @garden_id = garden.network.id
}

pub fn close() { @form = none }

// A form lasts only as long as its garden and the sensors that it's about. Their ids are enough
// to go by, however long the tab has slept, as `id_spread` in network.stet explains.
fn is_orphaned(current: Form) -> Bool {
  subjects: List<Id> = match current {
    :sensor(id) => [id]
    :link(pair) => [pair.low, pair.high]
    :move(sensor, relay, _) => [sensor, relay]
    :new_sensor(_) | :new_link(_) | :radio => []
  }

  @garden_id != garden.network.id or subjects.any(id => not garden.network.places().has(id))
}

// Otherwise the form would spring open again if its sensor or its garden came back.
task close_when_orphaned {
  run while @form is some(current) and is_orphaned(current)

  close()
}

pub view Dialogs() {
  current = @form else return

  if is_orphaned(current) { return }

  match current {
    :new_sensor(relay) => <SensorForm start={draft_under(relay)}/>
    :sensor(id) => if garden.network.sensor(id) is some(sensor) {
      <SensorForm start={draft_of(garden.network, sensor)}/>
    }
    :new_link(sensor) => <NewLinkForm sensor={sensor}/>
    :link(pair) => <EditLinkForm pair={pair}/>
    :move(sensor, relay, before) => <MoveForm sensor={sensor} relay={relay} before={before}/>
    :radio => <RadioForm/>
  }
}

// A click outside does nothing, so that a slip doesn't lose a half-filled form.
pub view FormDialog(title: Str, children: view(), other_buttons: view(), on.save) {
  <dialog.AlertDialog aria-label={title} on.close={close()}>
    <form on.submit={on.save()}>
      <h2>{title}</h2>
      children()
      <footer>
        other_buttons()
        <button type="button" class="end" on.click={close()}>"Cancel"</button>
        <button class="primary">"Save"</button>
      </footer>
    </form>
  </dialog.AlertDialog>
}
