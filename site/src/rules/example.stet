// The garden that a first visit shows.
import ./network { Link, Network, Quality, StartDate }
import ./sensor { Capacity, Id, Minutes, Percent, Sensor, charge_at, house }

table Spot | title: Str | relay: Spot? | quality: Quality | minutes: Minutes | mah: Capacity
    | left: Percent {
  porch   | "Porch"        | none    | 98 | 10 | 3000 | 100
  shed    | "Potting shed" | :porch  | 70 | 15 | 2400 | 85
  tomato  | "Tomato house" | :shed   | 85 | 5  | 3000 | 100
  chili   | "Chili bench"  | :tomato | 90 | 10 | 2400 | 80
  tunnel  | "Polytunnel"   | :tomato | 65 | 10 | 2400 | 100
  melon   | "Melon frame"  | :tunnel | 80 | 20 | 1000 | 95
  frame   | "Cold frame"   | none    | 95 | 15 | 3000 | 100
  compost | "Compost heap" | :frame  | 70 | 30 | 600  | 70
  orchid  | "Orchid house" | :frame  | 80 | 10 | 2400 | 85
  barrel  | "Rain barrel"  | :orchid | 75 | 20 | 1000 | 100
}

// The links that no sensor is using, with their quality and whether they work.
const spare_links: List<(Spot, Spot?, Quality, Bool)> = [
  (:tunnel, :orchid, 75, true),
  (:tomato, :porch, 60, true),
  (:chili, :frame, 60, true),
  (:melon, :barrel, 85, true),
  (:tomato, none, 80, false),
]

fn id_of(spot: Spot?) -> Id { spot.map(it => Int(it) + 1) else house }

pub fn example(date: StartDate) -> Network {
  var network = Network(date)
  for spot in Spot.all {
    (id, relay) = (id_of(spot), id_of(spot.relay))
    _ = network.put(Sensor {
      id,
      name: spot.title,
      relay,
      interval_minutes: spot.minutes,
      capacity_mah: spot.mah,
      charge_nah: charge_at(spot.mah, spot.left),
    })

    _ = network.set_link(id, relay, Link { quality: spot.quality, is_working: true })
  }

  for (one, other, quality, is_working) in spare_links {
    _ = network.set_link(id_of(one), id_of(other), Link { quality, is_working })
  }

  network
}
