import ./gardens {
  Pick, Seeds, fern, friday, grow, place, plant, pond, shed, small_garden, switch_some_off, vine,
}
import ./network { Link, Network }
import ./sensor { house }

test "Vine dies first and takes Fern with it, which spares Shed" {
  tree = Tree(small_garden())
  forecast = Forecast(tree)

  // Vine lasts 200 / 4.811 days. Shed has 400 - 42 × 3.922 mAh left by then, and uses 0.562 a day.
  expect forecast.flat_days == [461, 42, 577, 1527]
  expect forecast.silences.filter_map(it => it.map(silence => (silence.day, silence.culprit)))
    == [(461, 0), (42, 1), (42, 1), (1527, 3)]
  expect [0, 41, 42, 461, 1527].map(day => forecast.arriving(tree, day) / 1000)
    == [228, 228, 36, 12, 0]
}

test "a link that isn't working silences its branch from the start" {
  var network = small_garden()
  expect network.set_link(vine, shed, Link { quality: 50, is_working: false })
  expect Forecast(Tree(network)).silences[2] == Silence { day: 0, culprit: 1, fault: :link }
}

test "a sensor that's off has no silence, even with a flat battery and no working link" {
  var network = small_garden()
  network.switch(fern, is_off: true)
  expect network.put(Sensor { ..network.sensors[2], charge_nah: each(0, 1, 1_000_000_000) })
  expect network.set_link(fern, vine, Link { quality: 50, is_working: each(true, false) })

  // Vine lasts 200 / 1.211 days. Shed has 400 - 166 × 1.402 mAh left by then.
  tree = Tree(network)
  expect Forecast(tree).silences.map(it => it?.day) == [464, 166, none, 1527]
  expect first_silence(tree) == 166 and Forecast(tree).last_silence() == 1527
}

test "a relay that's off silences its branch from the start, and isn't blamed" {
  var network = small_garden()
  network.switch(shed, is_off: true)
  silence = Silence { day: 0, culprit: 1, fault: :relay_off }
  expect Forecast(Tree(network)).silences[..3] == [none, silence, silence]
  expect first_silence(Tree(network)) == 0
}

test "with every sensor off there's no silence, and the batteries leak away in fifty years" {
  var network = small_garden()
  for id in [shed, vine, fern, pond] { network.switch(id, is_off: true) }
  tree = Tree(network)
  expect first_silence(tree) is none and Forecast(tree).arriving(tree, 0) == 0
  expect Forecast(tree).flat_days == [18_182, 18_182, 18_182, 18_182]
}

test "an empty garden has no silence" {
  tree = Tree(Network(friday))
  expect first_silence(tree) is none and Forecast(tree).arriving(tree, 5) == 0
}

test "the largest battery, with a radio that draws nothing, leaks away in fifty years" {
  var network = Network(friday)
  (network.radio.send_uah, network.radio.receive_uah, network.radio.sleep_ua) = (0.00, 0.00, 0)
  plant(edit network, "Oak", house, minutes: 10_080, mah: 1_000_000)
  expect Forecast(Tree(network)).flat_days == [18_182]
}

// The model lives through one day, by ids, and shares no sums with the forecast. It takes the day's
// cost from the charges, and returns the ids that the house heard. It keeps its own copies of the
// figures that stated.stet explains.
fn live_a_day(network: Network, edit charges: Map<Int, Int>) -> List<Int> {
  var heard = List<Int>(), handled = Map<Int, Int>()
  for source in network.sensors {
    var at = source.id
    while network.sensor(at) is some(hop) and charges.get(at) != 0 and not hop.is_off {
      handled.get_or_insert(at, 0) += 1_440_000 / source.interval_minutes
      if network.link(at, hop.relay)?.is_working != true { break }
      at = hop.relay
    }

    if at == house { heard.push(source.id) }
  }

  for sensor in network.sensors {
    if sensor.is_off {
      charges[sensor.id] = max((charges.get(sensor.id) else 0) - sensor.capacity_mah * 55, 0)
    }

    messages = handled.get(sensor.id) else continue
    tries = if network.link(sensor.id, sensor.relay) is some(link) and link.is_working {
      (messages * 100 + link.quality - 1) / link.quality
    } else {
      messages
    }

    (radio, received) = (network.radio, messages - 1_440_000 / sensor.interval_minutes)
    awake = tries * radio.send_uah.units / 100 + received * radio.receive_uah.units / 100
    used = awake + radio.sleep_ua * 24_000 + sensor.capacity_mah * 55
    charges[sensor.id] = max((charges.get(sensor.id) else 0) - used, 0)
  }

  heard
}

fn expect_as_lived(network: Network) {
  tree = Tree(network)
  forecast = Forecast(tree)
  var charges: Map<Int, Int> = Map.of(network.sensors, it => (Int(it.id), Int(it.charge_nah)))
  for day in 0..=(forecast.flat_days.max() else 0) {
    expect forecast.stage_on(day).charges_on(day).map(it => Int(it)) == charges.values()
    expect forecast.flat_days.map(it => it <= day) == charges.values().map(it => it == 0)

    heard = live_a_day(network, edit charges)
    expect forecast.silences.map(it => it is some(silence) and day < silence.day)
      == network.sensors.map(it => heard.has(it.id))
    expect forecast.arriving(tree, day)
      == network.sensors.filter(it => heard.has(it.id)).sum(it => it.rate())
  }
}

test "the forecast agrees with living through each day" (seeds: Seeds) {
  expect_as_lived(grow(seeds))
}

test "it agrees with some sensors off too, until they have leaked away" (
  seeds: Seeds,
  switches: u32,
) {
  set_time_limit(120s)
  var network = grow(seeds)
  switch_some_off(edit network, switches)

  // A full battery takes fifty years to leak away, so these have 200 days' leak at most, and often
  // go flat before the first silence.
  network.set_charges(network.date, network.sensors.map(it => if it.is_off {
    it.charge_nah / 91
  } else {
    it.charge_nah
  }))

  expect_as_lived(network)
}

test "coming back later changes no battery's date" (seeds: Seeds, away: u8, switches: u32) {
  var network = grow(seeds)
  if each(false, true) { switch_some_off(edit network, switches) }
  later = aged_to(network, network.date_of(away))
  expect later.date == network.date_of(away)
  expect Forecast(Tree(later)).flat_days
    == Forecast(Tree(network)).flat_days.map(day => max(day - away, 0))
}

test "a clock that's set back recharges nothing" {
  expect aged_to(small_garden(), small_garden().date_of(-30)) == small_garden()
}

test "changes that are told late leave what living through each day would" (
  seeds: Seeds,
  walks: List<(Pick, Pick)>,
  switches: u32,
) {
  var told = grow(seeds)
  if each(false, true) { switch_some_off(edit told, switches) }
  (start, today) = (copy told, told.date_of(120))
  var charges: Map<Int, Int> = Map.of(start.sensors, it => (Int(it.id), Int(it.charge_nah)))
  var day = 0
  for (gap, pick) in walks[..min(walks.size, 10)] {
    for _ in 0..gap { _ = live_a_day(start, edit charges) }
    day += gap
    id = place(start, pick)
    if start.sensor(id) is some(sensor) { charges[id] = sensor.capacity_mah * 1_000_000 }
    told = fitted_on(told, [id], start.date_of(day), today) else panic("they're oldest first")
  }

  for _ in day..120 { _ = live_a_day(start, edit charges) }
  expect aged_to(told, today).sensors.map(it => Int(it.charge_nah)) == charges.values()
}
