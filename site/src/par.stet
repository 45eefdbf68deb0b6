// The least joy that each ring can be lost for, which a win is measured against.
import ./fate { cheapest_chain, cost_of }
import ./habits { Habit, total_joy }
import ./tale { Ring, open_handovers }
import ./town { Riddance }

// The build works these out, so they follow any change to the town.
const pars: List<Int> = Ring.all.map(search_for_par)

pub fn par(ring: Ring) -> Int { pars[Int(ring)] }

fn search_for_par(ring: Ring) -> Int {
  var best = total_joy(Habit.all)
  for riddance in Riddance.all { improve(edit best, ring, riddance, []) }
  best
}

// Any win from here has to break the chain that fate would take, so only its habits need trying.
fn improve(edit best: Int, ring: Ring, riddance: Riddance, ended: [Habit]) {
  if total_joy(ended) >= best { return }

  found = cheapest_chain(riddance.holder, open_handovers(ended))
  if found is some(chain) and cost_of(chain) <= ring.allowance {
    for habit in Set.of(chain.filter_map(step => step.habit)) {
      improve(edit best, ring, riddance, ended + [habit])
    }
  } else {
    best = total_joy(ended)
  }
}
