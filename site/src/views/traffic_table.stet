// The sums behind the forecast, for the day that's showing.
import fields
import locale
import extra/data_table
import ../garden
import ../playback
import ../rules/sensor { Id, nah_per_mah }
import ../rules/snapshot { Snapshot }
import ./dialogs
import ./words

data TrafficRow {
  id: Id,
  name: Text,
  own: Int,
  forwarded: Int,
  retries: Int,
  drain_nah: Int,
  // This is none for a sensor that's off, whose battery is no failure.
  flat_day: Int?,
}

pub TrafficRow is fields.Fields

pub view TrafficTable() {
  live rows = playback.snapshots.map(row_for)
  live columns = [
    data_table.column("name", "Sensor"),
    data_table.column("own", "Own"),
    data_table.column("forwarded", "Forwarded"),
    data_table.column("retries", "Retries"),
    data_table.column("drain_nah", "mAh a day"),
    data_table.column("flat_day", "Flat by"),
  ]
  live table = data_table.table(@rows, row => "{row.id}", @columns, default_sort: "flat_day")

  radio = garden.network.radio

  <header>
    <p class="hint">"The messages that each sensor sends on {words.date(playback.day)}."</p>
    <button class="small" on.click={dialogs.open(:radio)}>"Radio settings"</button>
  </header>
  <data_table.Table table={@table} label="Traffic">
    view cell(row, field) { {cell_text(row, field)} }
  </data_table.Table>
  if @table.page_count > 1 { <data_table.Footer table={@table}/> }
  <p class="hint">
    "Each try costs {radio.send_uah} µAh, and each message received {radio.receive_uah} µAh. "
    "A sleeping sensor draws {radio.sleep_ua} µA, and its battery leaks 2% a year. "
    "A sensor that's cut off doesn't know it, and goes on sending."
  </p>
}

fn row_for(now: Snapshot) -> TrafficRow {
  TrafficRow {
    id: now.id,
    name: now.sensor.name,
    own: now.traffic.own,
    forwarded: now.traffic.forwarded,
    retries: now.traffic.retries,
    drain_nah: now.traffic.drain_nah,
    flat_day: if now.status == :off { none } else { now.flat_day },
  }
}

fn cell_text(row: TrafficRow, field: Str) -> Text {
  match field {
    "own" => words.messages(row.own)
    "forwarded" => words.messages(row.forwarded)
    "retries" => words.messages(row.retries)
    "drain_nah" => locale.number(F64(row.drain_nah) / F64(nah_per_mah), decimals: 2)
    "flat_day" => row.flat_day.map(words.failure_date) else "Off"
    else => row.name
  }
}
