// Adds up the messages and retries that each sensor handles in a day, and what they cost.
import ./network { Quality }
import ./settings { MicroampHours, Radio }
import ./stated
import ./tree { Node, Tree }

// A battery loses about 2% of its capacity a year by itself, which is this much a day.
pub const leak_nah_per_mah = 55

// One sensor's day. Messages are in thousandths.
pub data Traffic { own: Int = 0, forwarded: Int = 0, retries: Int = 0, drain_nah: Int = 0 }

pub fn Traffic.messages(self) -> Int { @own + @forwarded }

// Whether a reading that's at `start` goes on to be sent by `hop`. It stops at a flat battery,
// at a sensor that's off, or at a link that isn't working.
pub spec fn is_sent_by(tree: Tree, charges: [Size], start: Int, hop: Int) -> Bool {
  decreases max(start, 0)
  claim if result { hop <= start }

  node = tree.nodes.get(start) else return false
  if (charges.get(start) else 0) == 0 or node.sensor.is_off { return false }
  if start == hop { return true }
  node.quality is not none and node.relay is some(relay) and is_sent_by(tree, charges, relay, hop)
}

// The readings of the first `count` sensors that `hop` sends.
pub spec fn readings_through(tree: Tree, charges: [Size], hop: Int, count: Int) -> Int {
  decreases max(count, 0)
  claim result >= 0

  node = tree.nodes.get(count - 1) else return 0
  share = if is_sent_by(tree, charges, count - 1, hop) { node.sensor.rate() } else { 0 }
  readings_through(tree, charges, hop, count - 1) + share
}

// Whether `traffic` is what each sensor does in a day that begins with these charges.
pub spec fn is_traffic_of(tree: Tree, charges: [Size], traffic: [Traffic]) -> Bool {
  charges.size == tree.nodes.size
    and traffic.size == tree.nodes.size
    and every hop, day in traffic {
      day.own + day.forwarded == readings_through(tree, charges, hop, tree.nodes.size)
        and if charges[hop] > 0 {
          day.drain_nah > 0 and is_costed(tree.nodes[hop], tree.radio, day)
        } else {
          day == Traffic {}
        }
    }
}

// A live sensor makes the fewest tries that get its messages through. Its battery pays for those,
// for what it receives, for 24 hours of sleep and for its leak. One that's off only leaks.
spec fn is_costed(node: Node, radio: Radio, day: Traffic) -> Bool {
  opaque

  leak = stated.daily_leak_nah(node.sensor.capacity_mah)
  if node.sensor.is_off {
    return (day.own, day.forwarded, day.retries) == (0, 0, 0) and day.drain_nah == leak
  }

  // A link's quality is in percent, and the radio's costs are in hundredths of a microamp-hour.
  messages = day.own + day.forwarded
  tries = messages + day.retries
  quality = node.quality else 100
  awake = tries * radio.send_uah.units / 100 + day.forwarded * radio.receive_uah.units / 100
  day.own == stated.daily_readings(node.sensor.interval_minutes)
    and (tries - 1) * quality < messages * 100 <= tries * quality
    and day.drain_nah == awake + stated.daily_sleep_nah(radio.sleep_ua) + leak
}

// A battery that's nearly flat sends as much as a full one.
pub proof fn depends_on_who_lives(tree: Tree, one: [Size], other: [Size], traffic: [Traffic]) {
  require one.size == other.size and every i, charge in one { (charge == 0) == (other[i] == 0) }
  require is_traffic_of(tree, one, traffic)
  claim is_traffic_of(tree, other, traffic)

  // Each reading gets just as far, so the totals are the same.
  prove every hop in 0..one.size {
    every start in 0..one.size {
      is_sent_by(tree, one, start, hop) == is_sent_by(tree, other, start, hop)
    }
  }
}

// Whether a sensor that's off has any charge makes no difference to those that are on.
pub proof fn ignores_who_is_off(
  tree: Tree,
  one: [Size],
  ones: [Traffic],
  other: [Size],
  others: [Traffic],
) {
  require is_traffic_of(tree, one, ones) and is_traffic_of(tree, other, others)
  require every i, node in tree.nodes { node.sensor.is_off or (one[i] > 0 and other[i] > 0) }
  claim every i, node in tree.nodes {
    node.sensor.is_off or ones[i].drain_nah == others[i].drain_nah
  }

  prove every hop in 0..one.size {
    every start in 0..one.size {
      is_sent_by(tree, one, start, hop) == is_sent_by(tree, other, start, hop)
    }
  }
}

// What every sensor does in a day, while the batteries hold these charges.
pub fn daily_traffic(tree: Tree, charges: [Size]) -> List<Traffic> {
  require charges.size == tree.nodes.size
  claim result.size == tree.nodes.size

  // Every forwarded reading is counted at each hop, just once, and nothing else is.
  claim every hop, day in result {
    day.own + day.forwarded == readings_through(tree, charges, hop, tree.nodes.size)
  }

  claim every i, day in result {
    if charges[i] > 0 { day.drain_nah > 0 } else { day == Traffic {} }
  }

  claim is_traffic_of(tree, charges, result)

  var sent = List.filled(tree.nodes.size, 0)
  for source in 0..tree.nodes.size {
    invariant every hop, total in sent { total == readings_through(tree, charges, hop, source) }

    // A live sensor sends at least its own readings, so what it forwards is never negative.
    invariant every hop, total in sent {
      if charges[hop] == 0 or tree.nodes[hop].sensor.is_off {
        total == 0
      } else {
        hop >= source or total >= tree.nodes[hop].sensor.rate()
      }
    }

    carry(tree, charges, source, tree.nodes[source].sensor.rate(), edit sent)
  }

  List.filled_by(sent.size, i => {
    if charges[i] > 0 { traffic_of(tree.nodes[i], sent[i], tree.radio) } else { Traffic {} }
  })
}

// Follows some readings from `start` toward the house, and counts them at each hop.
fn carry(tree: Tree, charges: [Size], start: Size, rate: Int, edit sent: List<Int>) {
  require start < sent.size and sent.size == charges.size and sent.size == tree.nodes.size
  claim sent.size == old sent.size
  claim every hop, total in sent {
    total == (old sent)[hop] + (if is_sent_by(tree, charges, start, hop) { rate } else { 0 })
  }

  node = tree.nodes[start]
  if charges[start] == 0 or node.sensor.is_off { return }
  sent[start] += rate
  if node.quality is not none and node.relay is some(relay) {
    carry(tree, charges, relay, rate, edit sent)
  }
}

fn traffic_of(node: Node, messages: Int, radio: Radio) -> Traffic {
  proved require if node.sensor.is_off { messages == 0 } else { messages >= node.sensor.rate() }
  claim result.own + result.forwarded == messages and is_costed(node, radio, result)

  leak = node.sensor.capacity_mah * leak_nah_per_mah
  if node.sensor.is_off { return Traffic { drain_nah: leak } }
  own = node.sensor.rate()
  forwarded = messages - own

  // Over a link that isn't working, each message is tried once and lost.
  tries = if node.quality is some(quality) { tries_for(messages, quality) } else { messages }
  idle = radio.sleep_ua * 24 * 1000 + leak
  drain_nah = idle + cost(tries, radio.send_uah) + cost(forwarded, radio.receive_uah)
  Traffic { own, forwarded, retries: tries - messages, drain_nah }
}

// A message is tried until it gets through, so a 50% link takes two tries for each.
fn tries_for(messages: Int, quality: Quality) -> Int { (messages * 100).ceil_div(quality) }

// A thousandth of a message at one microamp-hour each is one nanoamp-hour.
fn cost(messages: Int, each_uah: MicroampHours) -> Int { messages * each_uah.units / 100 }
