// The outline of who relays for whom.
import icons { Icon }
import extra/tree_view
import extra/viewers/trees
import ../garden
import ../playback
import ../rules/sensor { Id, Sensor, house }
import ../rules/snapshot { Snapshot }
import ../selection
import ./dialogs
import ./words

pub view Outline() {
  live content = outline_of(garden.network.sensors)
  live tree = tree_view.tree(
    @content,
    selected: "{selection.id}",
    selects_branches: true,
    on.select: selection.select(read_id(value)),
  )

  <section class="panel" aria-labelledby="outline-title">
    <header>
      <h2 id="outline-title">"Who relays for whom"</h2>
      <button class="small" on.click={dialogs.open(:new_sensor(selection.snapshot?.id else house))}>
        <Icon name={icons.plus}/>"Add a sensor"
      </button>
    </header>
    <tree_view.Rows tree={@tree} label="Relay tree" class="outline">
      view row(it) {
        <tree_view.TreeRow tree={@tree} row={it}>
          view buttons() { <RowButtons id={read_id(it.id)} name={it.label}/> }
          <RowText id={read_id(it.id)}/>
        </tree_view.TreeRow>
      }
    </tree_view.Rows>
  </section>
}

fn outline_of(sensors: [Sensor]) -> trees.Tree {
  var rows: List<(Id, Text, Id?)> = [(house, "House", none)]
  for sensor in sensors { rows.push((sensor.id, sensor.name, sensor.relay)) }
  trees.from_records(
    rows,
    ((id, label, _)) => trees.Item { id: "{id}", label, starts_open: true },
    ((_, _, relay)) => relay.map(id => "{id}"),
  )
}

fn read_id(text: Str) -> Id { text.to_int() else panic("a row's id is a number") }

view RowText(id: Id) {
  if playback.snapshots.first_where(it => it.id == id) is some(now) {
    <span class="sensor is-{now.status.name}" class.is-low={now.is_low()}>
      <span class="battery" role="img" aria-label="{now.percent}% charged">
        <span style.width="{now.percent}%"></span>
      </span>
      <span class="who">
        <b>{now.sensor.name}</b>
        <small>
          if now.status == :heard {
            "{words.messages(now.traffic.messages())} a day"
          } else {
            {now.status.label}
          }
        </small>
      </span>
      <span class="fate"><span>{words.date(now.silent_day)}</span><small>{cause(now)}</small></span>
    </span>
  } else {
    <span class="home"><Icon name={icons.house}/><b>"House"</b><small>"Silent from"</small></span>
  }
}

view RowButtons(id: Id, name: Str) {
  if id != house {
    <button class="icon ghost small" aria-label="Edit {name}" on.click={dialogs.open(:sensor(id))}>
      <Icon name={icons.pencil}/>
    </button>
  }
}

fn cause(now: Snapshot) -> Text {
  if now.culprit != now.id { return "with {garden.network.name(now.culprit)}" }
  if now.quality is none { "no working link" } else { "own battery" }
}
