expect cheapest_chain(:seabed, []) is none
expect cheapest_chain(:seabed, [:seabed_to_beach, :beach_to_crab]) is none

test "a long likely chain beats a short unlikely one" {
  open: List<Handover> = [:home_by_miracle, :gull_to_chimney, :chimney_to_magpie, :home_by_window]
  chain = cheapest_chain(:gull, open) else panic("there is a way")
  expect chain == [:gull_to_chimney, :chimney_to_magpie, :home_by_window] and cost_of(chain) == 9
}

test "a tie goes to the longer story" {
  short: List<Handover> = [:home_by_buns]
  long: List<Handover> = [:baker_to_neighbor, :home_by_tea]
  expect cost_of(short) == cost_of(long)
  expect cheapest_chain(:baker, short + long) == long
  expect cheapest_chain(:baker, long + short) == long
}

test "a tie in length too goes against the handover that's lowest in the table" {
  by_neighbor: List<Handover> = [:vicar_to_neighbor, :neighbor_to_mother, :home_by_lunch]
  by_stall: List<Handover> = [:vicar_to_stall, :stall_to_mother, :home_by_lunch]
  expect cost_of(by_neighbor) == cost_of(by_stall)
  expect cheapest_chain(:vicar, by_neighbor + by_stall) == by_neighbor
  expect cheapest_chain(:vicar, by_stall + by_neighbor) == by_neighbor
}

test "fate doesn't go round in circles" {
  expect cheapest_chain(:gull, [:gull_to_chimney, :chimney_to_magpie, :magpie_to_gull]) is none
}

// Tries every walk that the coins would pay for.
fn can_get_home(holder: Holder, coins: Int, open: [Handover]) -> Bool {
  if coins < 0 { return false }
  holder == :you
    or open.any(step => step.from == holder and can_get_home(step.to, coins - step.cost, open))
}

test "the search ends, and agrees with trying every walk" (start: Holder, closed: List<Handover>) {
  open = Handover.all.filter(step => not closed.has(step))
  cost = cheapest_chain(start, open).map(chain => cost_of(chain))
  for coins in 0..=12 {
    expect can_get_home(start, coins, open) == (cost is some(least) and least <= coins)
  }
}
