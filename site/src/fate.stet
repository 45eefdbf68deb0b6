// Fate's search for the cheapest chain of handovers that brings the ring home.
import ./handovers { Handover }
import ./town { Holder }

pub fn cost_of(chain: [Handover]) -> Int { chain.sum(step => Int(step.cost)) }

// The chain takes the ring from `start` to you by open handovers, and each step takes it from just
// where the last one left it. So the ring is never in two places, or in none.
pub spec fn leads_home(chain: [Handover], start: Holder, open: [Handover]) -> Bool {
  if chain.size == 0 { return start == :you }
  chain[0].from == start
    and chain[chain.size - 1].to == :you
    and (every i in 1..chain.size { chain[i].from == chain[i - 1].to })
    and (every step in chain { open.has(step) })
}

// The best chain home that's been found so far from each holder.
type Ways = Map<Holder, List<Handover>>

// Whether taking this step, and going on by the best known way, beats all that's known so far.
// Between two chains that cost the same, fate prefers the longer story.
fn is_shortcut(step: Handover, ways: Ways) -> Bool {
  onward = ways.get(step.to) else return false
  known = ways.get(step.from) else return true
  cost = Int(step.cost) + cost_of(onward)
  cost < cost_of(known) or (cost == cost_of(known) and onward.size + 1 > known.size)
}

// Works backward from you, and takes shortcuts until there are none left.
fn ways_home(open: [Handover]) -> Ways {
  claim result.get(:you) is some(chain) and chain.size == 0
  claim every holder, chain in result { leads_home(chain, holder, open) }
  claim every step in open { not is_shortcut(step, result) }

  var ways: Ways = Map()
  ways[:you] = []
  loop {
    step = open.first_where(step => is_shortcut(step, ways)) else return ways
    onward = ways.get(step.to) else panic("a shortcut leads to a known way")
    ways[step.from] = [step] + onward
  }
}

pub fn cheapest_chain(start: Holder, open: [Handover]) -> List<Handover>? {
  claim if result is some(chain) { leads_home(chain, start, open) }
  claim every other: List<Handover> {
    if leads_home(other, start, open) { result is some(chain) and cost_of(chain) <= cost_of(other) }
  }

  ways = ways_home(open)
  prove every other: List<Handover> {
    if leads_home(other, start, open) {
      ways.get(start) is some(chain) and cost_of(chain) <= cost_of(other)
    }
  } by {
    nothing_is_cheaper(ways, open, start, other)
  }

  ways.get(start)
}

// Once no single step is a shortcut, no whole chain is one either.
proof fn nothing_is_cheaper(ways: Ways, open: [Handover], start: Holder, other: [Handover]) {
  require ways.get(:you) is some(chain) and chain.size == 0
  require every step in open { not is_shortcut(step, ways) }
  require leads_home(other, start, open)
  claim ways.get(start) is some(chain) and cost_of(chain) <= cost_of(other)

  if other.size > 0 { nothing_is_cheaper(ways, open, other[0].to, other[1..]) }
}
