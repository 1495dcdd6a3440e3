// The page's title, and the commands that apply to the whole garden.
import icons { Icon }
import widgets/shortcuts
import ../garden
import ./garden_menu { GardenMenu }
import ./welcome { ExampleNotice }

type Shortcut = undo | redo

const commands = [
  shortcuts.Command { id: Shortcut.undo, label: "Undo", keys: "mod+z" },
  shortcuts.Command { id: Shortcut.redo, label: "Redo", keys: "mod+shift+z" },
]

var listener = shortcuts.Listener()

pub fn press_shortcut(event: KeyEvent) {
  shortcut = @listener.press(event, commands) else return
  match shortcut {
    :undo => garden.undo_change()
    :redo => garden.redo_change()
  }
}

pub view Masthead() {
  <header class="masthead">
    <h1><Icon name={icons.sprout}/>"Greenhouse Relay Tree"</h1>
    if garden.is_untouched { <ExampleNotice/> }
    <button
      class="icon ghost"
      aria-label="Undo"
      data-tip="Undo"
      disabled={not garden.can_undo}
      on.click={garden.undo_change()}
    >
      <Icon name={icons.undo_2}/>
    </button>
    <button
      class="icon ghost"
      aria-label="Redo"
      data-tip="Redo"
      disabled={not garden.can_redo}
      on.click={garden.redo_change()}
    >
      <Icon name={icons.redo_2}/>
    </button>
    <GardenMenu/>
  </header>
}
