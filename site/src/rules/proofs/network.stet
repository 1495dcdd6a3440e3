// Why a move without a loop always leaves a tree.
part of network

proof fn moving_leaves_a_tree(before: [Sensor], moved: Sensor, branch: [Id], after: [Sensor]) {
  spec below = before.filter(it => it.id != moved.id and branch.has(it.id))
  spec others = before.filter(it => it.id != moved.id and not branch.has(it.id))

  require is_tree(before) and is_branch(before, moved.id, branch)
  require has_place(before, moved.relay) and not branch.has(moved.relay)
  require after == others + [moved] + below

  claim is_tree(after) and every it in before { has_place(after, it.id) }

  // The sensors that stay are a tree. The moved one joins it, and then the rest of its branch.
  grafts_onto([], before, it => it.id != moved.id and not branch.has(it.id))
  grows_by_one(others, moved)  // Its new relay is among those that stay.
  grafts_onto(others + [moved], before, it => it.id != moved.id and branch.has(it.id))
}

// What is_tree tests, for a list that a proof has put together.
spec fn is_nested(sensors: [Sensor]) -> Bool {
  every i, it in sensors {
    (it.relay == house or any k in 0..i { sensors[k].id == it.relay })
      and every k in 0..i { sensors[k].id != it.id }
  }
}

// Some of a tree's sensors can follow another tree, if each one's relay is there or comes along.
proof fn grafts_onto(stock: [Sensor], sensors: [Sensor], is_taken: fn(Sensor) -> Bool) {
  require is_nested(stock) and is_nested(sensors)
  require every it in sensors {
    if is_taken(it) {
      (every other in stock { other.id != it.id })
        and ((any other in stock { other.id == it.relay })
          or every other in sensors { other.id != it.relay or is_taken(other) })
    }
  }

  decreases sensors.size
  claim is_nested(stock + sensors.filter(is_taken))

  if sensors.last() is some(last) {
    spec earlier = sensors[..sensors.size - 1]
    grafts_onto(stock, earlier, is_taken)
    if is_taken(last) { grows_by_one(stock + earlier.filter(is_taken), last) }
  }
}

proof fn grows_by_one(sensors: [Sensor], last: Sensor) {
  require is_nested(sensors) and every it in sensors { it.id != last.id }
  require last.relay == house or any it in sensors { it.id == last.relay }
  claim is_nested(sensors + [last])
}
