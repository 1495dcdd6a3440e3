// A network with its ids and links looked up, so that the sums can go by position.
import ./network { Network, Quality }
import ./sensor { Sensor, house }
import ./settings { Radio }

pub data Node {
  sensor: Sensor,
  // The relay's position, or none for the house.
  relay: Size?,
  // The quality of the link to the relay, or none if that isn't working.
  quality: Quality?,
}

pub type Tree { pub readonly nodes: List<Node>, pub readonly radio: Radio }
  claim every i, node in @nodes {
    if node.relay is some(relay) { relay < i }
  }

pub fn Tree.new(network: Network) -> Tree {
  claim result.nodes.size == network.sensors.size and result.radio == network.radio
  claim every i, node in result.nodes {
    node.sensor == network.sensors[i]
      and node.quality == network.working_quality(node.sensor.id, node.sensor.relay)
  }

  claim every node in result.nodes {
    node.sensor.relay == if node.relay is some(relay) { network.sensors[relay].id } else { house }
  }

  sensors = network.sensors
  nodes = List.filled_by(sensors.size, i => Node {
    sensor: sensors[i],
    relay: sensors[..i].find_where(it => it.id == sensors[i].relay),
    quality: network.working_quality(sensors[i].id, sensors[i].relay),
  })

  Tree { nodes, radio: network.radio }
}

pub fn Tree.is_relay_off(self, position: Size) -> Bool {
  @nodes[position].relay is some(relay) and @nodes[relay].sensor.is_off
}

// The positions of the sensors that are on, and have no working link to their relay.
pub fn Tree.unlinked(self) -> List<Size> {
  claim every i, node in @nodes {
    result.has(i) == (not node.sensor.is_off and node.quality is none)
  }

  claim every it in result { it < @nodes.size }
  claim every k in 1..result.size { result[k - 1] < result[k] }

  var found = List<Size>()
  for i, node in @nodes {
    if node.quality is none and not node.sensor.is_off { found.push(i) }
  }

  found
}

// The positions of the sensors that are on, and have a relay that's off anywhere above them.
pub fn Tree.behind_relays_off(self) -> List<Size> {
  claim every i, node in @nodes {
    result.has(i)
      == (not node.sensor.is_off
        and any upper, hop in @nodes { hop.sensor.is_off and is_above(self, upper, i) })
  }

  claim every it in result { it < @nodes.size }
  claim every k in 1..result.size { result[k - 1] < result[k] }

  var found = List<Size>()
  for i, node in @nodes {
    if node.sensor.is_off { continue }
    if @is_relay_off(i) or (node.relay is some(relay) and found.has(relay)) { found.push(i) }
  }

  found
}

// Whether `upper` is one of the relays between `lower` and the house.
pub spec fn is_above(tree: Tree, upper: Int, lower: Int) -> Bool {
  decreases max(lower, 0)

  relay = tree.nodes.get(lower)?.relay else return false
  relay == upper or is_above(tree, upper, relay)
}
