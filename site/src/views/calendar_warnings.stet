// What the calendar can't promise: that every sensor is heard, and that every battery lasts a trip.
import locale
import ../garden
import ../rules/shortfalls { Shortfall }
import ./words

pub view CalendarWarnings(shortfalls: [Shortfall]) {
  <UnheardWarning
    cause="There's no working link for"
    positions={garden.tree.unlinked()}
    cure="Once that's mended"
  />
  <UnheardWarning
    cause="A relay that's switched off cuts off"
    positions={garden.tree.behind_relays_off()}
    cure="Once that changes"
  />
  for i, it in shortfalls key i { <p class="alert warning shortfall">{trip_warning(it)}</p> }
}

// The plan spares the relays the readings that don't reach them, which only holds until the cure.
view UnheardWarning(cause: Str, positions: [Size], cure: Str) {
  if positions.is_empty() { return }

  <p class="alert warning">
    "{cause} {words.names(positions.map(i => garden.tree.nodes[i].sensor))}. "
    "{cure}, some batteries may be due sooner than this calendar says."
  </p>
}

fn trip_warning(shortfall: Shortfall) -> Text {
  (network, sensor) = (garden.network, shortfall.sensor)
  when = if shortfall.flat_day == 0 {
    "already flat"
  } else {
    "flat by {words.date(shortfall.flat_day)}"
  }

  cut_off = network.cut_off_if_flat(sensor.id).map(id => network.name(id))
  effect = if cut_off.is_empty() { "" } else { ", cutting off {locale.list(cut_off)}" }
  advice = shortfall.least_mah.map(it => " It needs at least {it.with_commas()} mAh.") else ""
  "{sensor.name} won't last your trip: {when}{effect}.{advice}"
}
