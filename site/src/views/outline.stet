// The outline of who relays for whom.
import icons { Icon }
import extra/tree_view
import extra/tree_view/movable
import extra/viewers/trees
import ../garden
import ../playback
import ../rules/sensor { Id, Sensor, house }
import ../rules/snapshot { Fate }
import ../selection
import ./dialogs
import ./sensor_card { SensorCard }
import ./words

pub view Outline() {
  live content = outline_of(garden.network.sensors)
  live tree = tree_view.tree(
    @content,
    selected: "{selection.id}",
    selects_branches: true,
    on.select: selection.select(read_id(value)),
  )

  <section class="panel" aria-labelledby="outline-title">
    <header>
      <h2 id="outline-title">"Who relays for whom"</h2>
      <button class="small" on.click={dialogs.open(:new_sensor(selection.snapshot?.id else house))}>
        <Icon name={icons.plus}/>"Add a sensor"
      </button>
    </header>
    <p class="headings"><small>"Sensor"</small><small>"Silent from"</small></p>
    <movable.Movable
      tree={@tree}
      label="Relay tree"
      class="outline"
      into_leaves
      on.move={move(value)}
    >
      view text(row) { <RowText id={read_id(row.id)}/> }
      view buttons(row) { <RowButtons id={read_id(row.id)} name={row.label}/> }
    </movable.Movable>
    if selection.snapshot is some(now) { <SensorCard now={now}/> }
    <p class="hint">
      if playback.day == 0 {
        "Under each name are the readings that it sends. "
        "Drag a sensor onto its relay, or click it to see more."
      } else {
        "As it will be on {words.date(playback.day)}. "
        <button class="link" on.click={playback.go_to(0)}>"Back to today"</button>
      }
    </p>
  </section>
}

fn outline_of(sensors: [Sensor]) -> trees.Tree {
  var rows: List<(Id, Text, Id?)> = [(house, "House", none)]
  for sensor in sensors { rows.push((sensor.id, sensor.name, sensor.relay)) }
  trees.from_records(
    rows,
    ((id, label, _)) => trees.Item { id: "{id}", label, starts_open: true },
    ((_, _, relay)) => relay.map(id => "{id}"),
  )
}

// A move over a link that isn't known to work waits until she has described that link.
fn move(drop: movable.Move) {
  (id, before) = (read_id(drop.id), drop.before.map(it => read_id(it)))
  relay = drop.parent.map(it => read_id(it)) else house
  sensor = garden.network.sensor(id) else return
  if relay == sensor.relay or garden.network.working_quality(id, relay) is not none {
    _ = garden.try_change(it => it.move(id, relay, before))
  } else {
    dialogs.open(:move(id, relay, before))
  }
}

fn read_id(text: Str) -> Id { text.to_int() else panic("a row's id is a number") }

view RowText(id: Id) {
  if playback.snapshots.first_where(it => it.id == id) is some(now) {
    <span class="sensor is-{now.status.name}" class.is-low={now.is_low()}>
      <span class="battery" role="img" aria-label="{now.percent}% charged">
        <span style.width="{now.percent}%"></span>
      </span>
      <span class="who">
        <b>{now.sensor.name}</b>
        <small>
          if now.status == :heard {
            "{words.messages(now.traffic.messages())} a day"
          } else {
            {now.status.label}
          }
        </small>
      </span>
      if now.fate is some(fate) {
        <span class="fate" class.first={fate.silent_day == garden.first_silent_day}>
          <span>{words.failure_date(fate.silent_day)}</span><small>{cause(id, fate)}</small>
        </span>
      } else {
        <span class="fate"><span>"Off"</span></span>
      }
    </span>
  } else {
    <span class="home"><Icon name={icons.house}/><b>"House"</b></span>
  }
}

view RowButtons(id: Id, name: Str) {
  if id != house {
    <button class="icon ghost small" aria-label="Edit {name}" on.click={dialogs.open(:sensor(id))}>
      <Icon name={icons.pencil}/>
    </button>
  }
}

fn cause(id: Id, fate: Fate) -> Text {
  if fate.culprit != id { return "with {garden.network.name(fate.culprit)}" }
  words.fault_label(fate.fault)
}
