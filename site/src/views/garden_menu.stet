// The ways to keep a copy of the garden, or to replace it.
import browser
import icons { Icon }
import json
import uploads
import widgets/dialog
import widgets/menus
import widgets/toasts
import ../garden
import ../playback
import ../rules/example { example }
import ../rules/network { Network }
import ../rules/sensor { house }
import ../selection

pub view GardenMenu() {
  <uploads.FileButton
    class="icon ghost"
    aria-label="Open a saved copy"
    data-tip="Open a saved copy"
    accept=".json"
    multiple={false}
    on.files={for file in value { open_copy(file) }}
  >
    <Icon name={icons.folder_open}/>
  </uploads.FileButton>
  <menus.Menu class="icon ghost" aria-label="Garden">
    view label() { <Icon name={icons.menu}/> }
    <menus.MenuItem on.click={save_copy()}>"Save a copy"</menus.MenuItem>
    <menus.MenuItem on.click={start_empty()}>"Start an empty garden"</menus.MenuItem>
    <menus.MenuItem on.click={load_example()}>"Load the example"</menus.MenuItem>
  </menus.Menu>
}

pub fn start_empty() { replace_garden(Network(garden.today)) }

pub fn load_example() { replace_garden(example(garden.today)) }

fn save_copy() {
  Files.download(File([json.encode(garden.as_last_changed)], "greenhouse-{garden.today}.json"))
}

action open_copy(file: File) {
  queue if running

  text = (await Files.read_text(file)) else ""
  if json.try_decode<Network>(text) is some(network) {
    replace_garden(network)
  } else {
    toasts.show("That file isn't a saved garden, so nothing was changed.", kind: :error)
  }
}

action replace_garden(network: Network) {
  skip if running

  if not garden.is_untouched and not garden.network.sensors.is_empty() {
    detail = "Undo can bring it back, until you close or reload the page."
    agrees =
      await dialog.confirm("Replace this garden?", detail, accept: "Replace", is_destructive: true)
    if not agrees { return }
  }

  garden.replace_with(network)
  playback.go_to(0)
  selection.select(house)
}
