// The table of links between pairs.
import fields
import icons { Icon }
import extra/data_table
import ../garden
import ../rules/network { Link, Pair, Quality, pair_of }
import ../rules/sensor { house }
import ../selection
import ./dialogs
import ./link_form { pair_name }

data LinkRow { pair: Pair, name: Text, quality: Quality, is_working: Bool, is_used: Bool }
pub LinkRow is fields.Fields

pub view Links() {
  live rows = garden.network.links.map((pair, link) => row_for(pair, link))
  live columns = [
    data_table.column("name", "Between", cell_class: "wrap"),
    data_table.column("quality", "Quality"),
    data_table.column("tries", "Tries", numeric: true, has_data: false),
    data_table.column("is_used", "Use"),
    data_table.column("is_working", "Works"),
    data_table.actions_column("Edit"),
  ]
  live table =
    data_table.table(@rows, row => "{row.pair.low}-{row.pair.high}", @columns, default_sort: "name")

  <header>
    <p class="hint">
      "Add the spare links that you've tried too. Moves are only suggested over those that work."
    </p>
    <button class="small" on.click={add_link()}><Icon name={icons.plus}/>"Add a link"</button>
  </header>
  <data_table.Table table={@table} label="Links" empty="There are no links yet.">
    view cell(row, field) { <Cell row={row} field={field}/> }
  </data_table.Table>
  if @table.page_count > 1 { <data_table.Footer table={@table}/> }
}

fn row_for(pair: Pair, link: Link) -> LinkRow {
  is_used = garden.network.sensors.any(it => pair_of(it.id, it.relay) == pair)
  LinkRow {
    pair,
    name: pair_name(pair),
    quality: link.quality,
    is_working: link.is_working,
    is_used,
  }
}

fn add_link() {
  newest = garden.network.sensors.last()?.id else house
  dialogs.open(:new_link(selection.snapshot?.id else newest))
}

view Cell(row: LinkRow, field: Str) {
  match field {
    "name" => "{row.name}"
    "quality" => "{row.quality}%"
    "tries" => "{(100.0 / F64(row.quality)).to_fixed(2)}"
    "is_used" => if row.is_used {
      <span class="badge primary">"In the tree"</span>
    } else {
      <span class="badge">"Spare"</span>
    }
    "is_working" => <input
      type="checkbox"
      role="switch"
      aria-label="{row.name} works"
      checked={row.is_working}
      on.change={set_working(row, checked)}
    />
    else => <button
      class="icon ghost small"
      aria-label="Edit {row.name}"
      on.click={dialogs.open(:link(row.pair))}
    >
      <Icon name={icons.pencil}/>
    </button>
  }
}

fn set_working(row: LinkRow, is_working: Bool) {
  link = Link { quality: row.quality, is_working }
  _ = garden.try_change(it => it.set_link(row.pair.low, row.pair.high, link))
}
