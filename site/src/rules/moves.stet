// Finds the single moves that postpone the first silence.
import ./forecast { Forecast, first_silence }
import ./network { Network }
import ./sensor { Id, house }
import ./tree { Tree }

// If `sensor` reports to `relay`, the first silence comes on `day`.
pub data Suggestion { sensor: Id, relay: Id, day: Int }

// The best comes first.
pub fn suggest_moves(network: Network) -> List<Suggestion> {
  // A suggested move uses only a link that's marked as working.
  claim every it in result {
    network.link(it.sensor, it.relay) is some(link) and link.is_working
  }

  // It can be made, it gives the date that it promises, and that's later than the one before.
  claim every it in result {
    silence_after(network, it.sensor, it.relay) == it.day
      and first_silence(Tree(network)) is some(before)
      and it.day > before
  }

  // No move that would help is left out, in either direction of any working link.
  claim if first_silence(Tree(network)) is some(before) {
    every pair, link in network.links {
      if link.is_working {
        is_offered(result, network, pair.high, pair.low, before)
          and is_offered(result, network, pair.low, pair.high, before)
      }
    }
  }

  claim every i in 1..result.size { result[i - 1].day >= result[i].day }

  current = first_silence(Tree(network)) else return []
  var found = List<Suggestion>()
  for pair, link in network.links {
    // Each working link that's done has been tried in both directions.
    invariant every done, it in network.links {
      if it.is_working and not _rest.has(done) {
        is_offered(found, network, done.high, done.low, current)
          and is_offered(found, network, done.low, done.high, current)
      }
    }

    if not link.is_working { continue }
    for (sensor, relay) in [(pair.high, pair.low), (pair.low, pair.high)] {
      day = silence_after(copy network, sensor, relay) else continue
      if day > current { found.push(Suggestion { sensor, relay, day }) }
    }
  }

  found.sorted_by(it => -it.day)
}

// Whether a move is among the suggestions, if it would put the first silence after `before`.
spec fn is_offered(
  found: [Suggestion],
  network: Network,
  sensor: Id,
  relay: Id,
  before: Int,
) -> Bool {
  if silence_after(network, sensor, relay) is some(day) and day > before {
    found.has(Suggestion { sensor, relay, day })
  }
}

// Tries a move on a copy of the network. This is none if the move can't be made.
fn silence_after(take network: Network, sensor: Id, relay: Id) -> Int? {
  if not network.move(sensor, relay) { return none }
  first_silence(Tree(network))
}

// Taking advice never costs her a reading before the date that it promised, by the full forecast.
pub proof fn advice_silences_nobody_early(network: Network, choice: Size) {
  claim if suggest_moves(network).get(choice) is some(advice)
      and Forecast(Tree(advice.applied_to(network))) returns forecast {
    every it in forecast.silences {
      if it is some(silence) { silence.day >= advice.day }
    }
  }
}

pub fn Suggestion.applied_to(self, take network: Network) -> Network {
  _ = network.move(@sensor, @relay)
  network
}
