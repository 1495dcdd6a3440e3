// The garden that a first visit shows.
import ./batteries { Battery }
import ./network { Link, Network, Quality, StartDate }
import ./sensor { Id, Minutes, Percent, Sensor, charge_at, house }

table Spot | title: Str | relay: Spot? | quality: Quality | minutes: Minutes | battery: Battery
    | left: Percent {
  porch   | "Porch"        | none    | 98 | 10 | :lithium_ion | 100
  shed    | "Potting shed" | :porch  | 70 | 15 | :aa          | 85
  tomato  | "Tomato house" | :shed   | 85 | 5  | :lithium_ion | 100
  chili   | "Chili bench"  | :tomato | 90 | 10 | :aa          | 80
  tunnel  | "Polytunnel"   | :tomato | 65 | 10 | :aa          | 100
  melon   | "Melon frame"  | :tunnel | 80 | 20 | :aaa         | 95
  frame   | "Cold frame"   | none    | 95 | 15 | :lithium_ion | 100
  compost | "Compost heap" | :frame  | 70 | 30 | :cr2450      | 70
  orchid  | "Orchid house" | :frame  | 80 | 10 | :aa          | 85
  barrel  | "Rain barrel"  | :orchid | 75 | 20 | :aaa         | 100
}

// The links that no sensor is using, with their quality and whether they work.
const spare_links: List<(Spot, Spot?, Quality, Bool)> = [
  (:tunnel, :orchid, 75, true),
  (:tomato, :porch, 60, true),
  (:chili, :frame, 60, true),
  (:melon, :barrel, 85, true),
  (:tomato, none, 80, false),
]

fn id_of(spot: Spot?) -> Id { spot.map(it => Int(it) + 1) else house }

pub fn example(date: StartDate) -> Network {
  var network = Network(date)
  network.id = "example"
  for spot in Spot.all {
    (id, relay) = (id_of(spot), id_of(spot.relay))
    mah = spot.battery.mah else panic("the example has only common batteries")
    _ = network.put(Sensor {
      id,
      name: spot.title,
      relay,
      interval_minutes: spot.minutes,
      battery: spot.battery,
      capacity_mah: mah,
      charge_nah: charge_at(mah, spot.left),
    })

    _ = network.set_link(id, relay, Link { quality: spot.quality, is_working: true })
  }

  for (one, other, quality, is_working) in spare_links {
    _ = network.set_link(id_of(one), id_of(other), Link { quality, is_working })
  }

  network
}
