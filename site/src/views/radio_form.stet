// The form for what the sensors' radios draw.
import ../garden
import ../rules/edits { merged_radio }
import ./dialogs { FormDialog }

pub view RadioForm() {
  var opened = garden.network.radio
  var radio = garden.network.radio

  fn save() {
    if garden.change(it => it.radio = merged_radio(@opened, @radio, it.radio)) { dialogs.close() }
  }

  <FormDialog title="Radio settings" on.save={save()}>
    <p>"The dates are only as good as these figures. Take them from your sensors' data sheet."</p>
    <label>
      "Each try at sending (µAh)" <input required inputmode="decimal" value={edit @radio.send_uah}/>
    </label>
    <label>
      "Each message received (µAh)"
      <input required inputmode="decimal" value={edit @radio.receive_uah}/>
    </label>
    <label>
      "While asleep (µA)" <input required inputmode="numeric" value={edit @radio.sleep_ua}/>
    </label>
  </FormDialog>
}
