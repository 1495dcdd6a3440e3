import ./forecast { Forecast, aged_to }
import ./gardens { Seeds, grow, switch_some_off }
import ./tree { Tree }

test "lowering only a battery's capacity never makes it last longer" (
  seeds: Seeds,
  switches: u32,
  days: Percent,
  cut: Percent,
) {
  var planted = grow(seeds)
  if each(false, true) { switch_some_off(edit planted, switches) }

  // Once some days have passed, the charges aren't whole percentages.
  network = aged_to(planted, planted.date_of(days))
  flat_days = Forecast(Tree(network)).flat_days
  for i, sensor in network.sensors {
    mah = Capacity.of(sensor.capacity_mah * (100 - cut) / 100) else continue
    var draft = Draft { ..draft_of(network, sensor), mah }, edited = copy network

    // The form insists on a link, and one that isn't working is the same as none.
    if draft.link.opened is none { (draft.link.quality, draft.link.is_working) = (50, false) }
    expect draft.save(edit edited, 0)
    expect Forecast(Tree(edited)).flat_days[i] <= flat_days[i]
  }
}
