// Fate's search for the cheapest chain of handovers that brings the ring home.
import ./handovers { Handover }
import ./town { Holder }

pub fn cost_of(chain: [Handover]) -> Int {
  claim result == coins_in(chain)

  chain.sum(step => Int(step.cost))
}

pub spec fn coins_in(chain: [Handover]) -> Int { chain.sum(step => Int(step.cost)) }

// The chain takes the ring from `start` to you by open handovers, and each step takes it from just
// where the last one left it. So the ring is never in two places, or in none.
pub spec fn leads_home(chain: [Handover], start: Holder, open: [Handover]) -> Bool {
  if chain.size == 0 { return start == :you }
  chain[0].from == start
    and chain[chain.size - 1].to == :you
    and (every i in 1..chain.size { chain[i].from == chain[i - 1].to })
    and (every step in chain { open.has(step) })
}

// Fate prefers the cheaper chain, then the longer story, and then goes by the table of handovers.
pub spec fn is_preferred(chain: [Handover], other: [Handover]) -> Bool {
  if coins_in(chain) != coins_in(other) { return coins_in(chain) < coins_in(other) }
  if chain.size != other.size { return chain.size > other.size }
  is_listed_higher(chain, other)
}

// Of the handovers that the two chains don't share, the one that's lowest in the table is
// `other`'s.
pub spec fn is_listed_higher(chain: [Handover], other: [Handover]) -> Bool {
  any lowest: Handover {
    times_taken(chain, lowest) < times_taken(other, lowest)
      and (every lower: Handover {
        if Int(lower) > Int(lowest) { times_taken(chain, lower) == times_taken(other, lower) }
      })
  }
}

pub spec fn times_taken(chain: [Handover], step: Handover) -> Int { chain.count(it => it == step) }

// The chain leads home, and fate prefers it to every other that does.
pub spec fn is_fates_choice(chain: [Handover], start: Holder, open: [Handover]) -> Bool {
  leads_home(chain, start, open)
    and (every other: List<Handover> {
      if leads_home(other, start, open) { chain == other or is_preferred(chain, other) }
    })
}

// The rules leave fate no choice, so a different search would have to tell the same tales.
pub proof fn fate_has_one_choice(
  a: List<Handover>,
  b: List<Handover>,
  start: Holder,
  open: [Handover],
) {
  require is_fates_choice(a, start, open) and is_fates_choice(b, start, open)
  claim a == b
}

// The best chain home that's been found so far from each holder.
type Ways = Map<Holder, List<Handover>>

fn wins_tie(chain: [Handover], other: [Handover]) -> Bool {
  claim if result { is_listed_higher(chain, other) }

  for at, step in reverse Handover.all {
    invariant every lower: Handover {
      if Int(lower) >= at { times_taken(chain, lower) == times_taken(other, lower) }
    }

    prove Int(step) == at
    (ours, theirs) = (chain.count(it => it == step), other.count(it => it == step))
    if ours != theirs { return ours < theirs }
  }

  false
}

// Whether taking this step, and going on by the best known way, beats all that's known so far.
fn is_shortcut(step: Handover, ways: Ways) -> Bool {
  claim result or is_settled(step, ways)

  onward = ways.get(step.to) else return false
  known = ways.get(step.from) else return true
  (cost, known_cost) = (Int(step.cost) + cost_of(onward), cost_of(known))
  if cost != known_cost { return cost < known_cost }
  if onward.size + 1 != known.size { return onward.size + 1 > known.size }
  if known[0] == step and known[1..] == onward { return false }
  not wins_tie(known, [step] + onward)
}

spec fn is_settled(step: Handover, ways: Ways) -> Bool {
  onward = ways.get(step.to) else return true
  known = ways.get(step.from) else return false
  known == [step] + onward or is_preferred(known, [step] + onward)
}

// Works backward from you, and takes shortcuts until there are none left.
fn ways_home(open: [Handover]) -> Ways {
  claim result.get(:you) is some(chain) and chain.size == 0
  claim every holder, chain in result { leads_home(chain, holder, open) }
  claim every step in open { is_settled(step, result) }

  var ways: Ways = Map()
  ways[:you] = []
  loop {
    step = open.first_where(step => is_shortcut(step, ways)) else return ways
    onward = ways.get(step.to) else panic("a shortcut leads to a known way")
    ways[step.from] = [step] + onward
  }
}

pub fn cheapest_chain(start: Holder, open: [Handover]) -> List<Handover>? {
  claim if result is some(chain) { leads_home(chain, start, open) }
  claim every other: List<Handover> {
    if leads_home(other, start, open) { result is some(chain) and cost_of(chain) <= cost_of(other) }
  }

  claim if result is some(chain) { is_fates_choice(chain, start, open) }

  ways = ways_home(open)
  prove every other: List<Handover> {
    if leads_home(other, start, open) {
      ways.get(start) is some(chain) and (chain == other or is_preferred(chain, other))
    }
  } by {
    nothing_is_better(ways, open, start, other)
  }

  ways.get(start)
}

// Once no single step is a shortcut, no whole chain is one either.
proof fn nothing_is_better(ways: Ways, open: [Handover], start: Holder, other: [Handover]) {
  require ways.get(:you) is some(chain) and chain.size == 0
  require every step in open { is_settled(step, ways) }
  require leads_home(other, start, open)
  claim ways.get(start) is some(chain) and (chain == other or is_preferred(chain, other))

  if other.first() is some(step) {
    nothing_is_better(ways, open, step.to, other[1..])
    if ways.get(step.to) is some(onward) and ways.get(start) is some(known) {
      first_step_keeps_preference(step, onward, other[1..])
      preference_is_transitive(known, [step] + onward, other)
    }
  }
}

proof fn first_step_keeps_preference(step: Handover, a: [Handover], b: [Handover]) {
  claim if is_preferred(a, b) { is_preferred([step] + a, [step] + b) }
}

proof fn preference_is_transitive(a: [Handover], b: [Handover], c: [Handover]) {
  claim if is_preferred(a, b) and is_preferred(b, c) { is_preferred(a, c) }
}
