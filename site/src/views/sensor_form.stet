// The form that adds or edits a sensor.
import clock { random_id }
import widgets/toasts
import ../garden
import ../rules/batteries { Battery }
import ../rules/draft { Draft }
import ../rules/network { id_spread }
import ../rules/sensor { Id }
import ./dialogs { FormDialog }
import ./form_fields { LinkFields, PlaceOptions }

pub view SensorForm(start: Draft) {
  var draft = start
  var was_refused = false

  fn save() {
    skipped = u32(random_id(id_spread))
    @was_refused = not garden.try_change(it => @draft.save(edit it, skipped))
    if not @was_refused { dialogs.close() }
  }

  <FormDialog title={if start.opened is none { "New sensor" } else { start.name }} on.save={save()}>
    view other_buttons() {
      if start.opened is some(sensor) {
        <button type="button" class="ghost danger" on.click={remove(sensor.id)}>"Remove"</button>
      }
    }
    <label>"Name" <input required autofocus value={edit @draft.name}/></label>
    <div class="fields">
      <label>
        "Reports to"
        <select value={@draft.relay} on.change={@draft = @draft.with_relay(garden.network, value)}>
          <PlaceOptions ids={possible_relays(start.opened?.id)}/>
        </select>
      </label>
      <label>
        "Minutes between readings" <input required inputmode="numeric" value={edit @draft.minutes}/>
      </label>
    </div>
    <LinkFields draft={edit @draft.link}/>
    <BatteryFields draft={edit @draft}/>
    if @draft.is_name_taken(garden.network) {
      <p class="alert danger" role="alert">"That name is already in use."</p>
    } else if @was_refused and @draft.name.is_blank() {
      <p class="alert danger" role="alert">"Give the sensor a name."</p>
    } else if not possible_relays(start.opened?.id).has(@draft.relay) {
      <p class="alert danger" role="alert">
        "That relay was changed in another tab. Choose again."
      </p>
    }
  </FormDialog>
}

fn remove(id: Id) {
  sensor = garden.network.sensor(id) else return
  was_relay = garden.network.branch(id).size > 1
  if garden.try_change(it => it.remove(id)) and was_relay {
    toasts.show(
      "The sensors under {sensor.name} now report to {garden.network.name(sensor.relay)}."
    )
  }

  dialogs.close()
}

fn possible_relays(id: Id?) -> List<Id> {
  branch = id.map(it => garden.network.branch(it)) else []
  garden.network.places().filter(it => not branch.has(it))
}

view BatteryFields(edit draft: Draft) {
  <div class="fields">
    <label>
      "Battery"
      <select value={edit @draft.battery} on.change={@draft.mah = @draft.battery.mah}>
        for choice in Battery.all { <option value={choice.name}>{choice.label}</option> }
      </select>
    </label>
    <label>"Capacity (mAh)" <input required inputmode="numeric" value={edit @draft.mah}/></label>
    <label>
      "Charge today (%)" <input required inputmode="numeric" value={edit @draft.percent}/>
    </label>
  </div>
  if @draft.changes_battery() {
    <p class="alert warning" role="status">
      "This counts as the battery that's in it today. If you haven't fitted it yet, wait until you have."
    </p>
  }
}
