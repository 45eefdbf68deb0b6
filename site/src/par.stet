import ./habits { Habit, total_hearts }
import ./tale { Ring }

const all_hearts = total_hearts(Habit.all)

// The lowest score that each ring can be lost for, counting the hearts of both habits and years. A
// test searches for a cheaper win, so it will say if a change to the town has made these wrong.
pub table par(ring: Ring) -> Int {
  :engagement => 5
  :heirloom   => 10
  :drowned    => 17
  :eternity   => 12
}

// No win costs less than par, or more than you have. But there's no end to the years you can lose.
pub fn is_possible_score(ring: Ring, hearts: Int) -> Bool {
  hearts >= par(ring) and (ring.has_seasons or hearts <= all_hearts)
}
