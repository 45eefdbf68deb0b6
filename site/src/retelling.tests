// A save holds only moves, so these tests fail at a change that would retell the tales that players
// have saved. If you mean to do that, update them, and say so in the commit.
import crc
import json
import ./book { Book }
import ./fate { cheapest_chain }
import ./habits { Habit, predecessor }
import ./handovers { Handover }
import ./seasons { Absence }
import ./tale { Ring, open_handovers }
import ./town { Holder, Riddance }

fn route(chain: [Handover]) -> Text { chain.map(step => step.from.name).join(" ") }

fn route_from(start: Holder, ended: [Habit]) -> Text {
  route(cheapest_chain(start, open_handovers(ended, none)) else panic("there is a way"))
}

// Each of these ties with another chain in both cost and length.
test route_from {
  :well, [:garden, :tea, :choir]      => "well vicar neighbor mother"
  :seabed, [:quiz]                    => "seabed mackerel skipper fishmonger"
  :seabed, [:fish, :swim, :walks]     => "seabed mackerel gull baker neighbor"
  :plots, [:fish]                     => "plots hen"
  :churchyard, [:quiz]                => "churchyard magpie chimney"
  :pawnbroker, [:cat, :birds, :choir] => "pawnbroker baker neighbor"
}

test "a long tale that the first version saved is still told as it was" {
  vows = "quiz tea garden choir lunch letters bargains fish fire buns swim walks cat eggs"
  throw = `{"attempt":"down_well"}`
  var text = `{"ring":"drowned","bests":[["drowned",33]],"moves":[["drowned",[`
  for vow in vows.words() { text += throw + `,{"give_up":"` + vow + `"},` }

  tale = json.decode<Book>(text + throw + "]]]}").tale()
  expect tale.victory == :down_well and tale.ended.map(habit => habit.name).join(" ") == vows
  expect tale.returns.map(past => route(past.chain)) == [
    "well plots cook",
    "well vicar neighbor",
    "well plots",
    "well vicar",
    "well vicar neighbor mother",
    "well vicar stall child postie",
    "well vicar stall",
    "well seabed mackerel skipper fishmonger",
    "well seabed mackerel gull chimney",
    "well vicar stall child baker",
    "well seabed beach crab",
    "well seabed beach dog",
    "well seabed mackerel skipper fishmonger cat",
    "well vicar stall child baker hen",
  ]
}

fn checksum(rows: [Text]) -> u32 { crc.crc32(0, rows.join("\n")) }

test "the tables that a tale is replayed by haven't changed" {
  expect Ring.all.map(ring => ring.allowance) == [7, 9, 12, 13]
  expect Ring.all.filter(ring => ring.has_seasons) == [:eternity]
  expect Absence.all.map(it => "{it.season.name} {it.holder.name}").join(", ")
    == "spring crab, spring magpie, spring sailor, summer mother, summer vicar, summer chimney, "
      + "autumn child, autumn dog, autumn hen, winter mackerel, winter beach, winter plots"
  expect checksum(Riddance.all.map(way => "{way.name} {way.holder.name}")) == 1995105980
  expect checksum(Habit.all.map(it => "{it.name} {it.hearts} {predecessor(it)?.name else ""}"))
    == 3923770014

  // The order of these rows counts too, since it settles ties.
  rows = Handover.all.map(it => "{it.from.name} {it.to.name} {it.cost} {it.habit?.name else ""}")
  expect checksum(rows) == 978120376
}
