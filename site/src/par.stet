import ./tale { Ring }

// The least joy that each ring can be lost for, which a win is measured against. A test searches
// for a cheaper win, so it will say if a change to the town has made these wrong.
pub table par(ring: Ring) -> Int {
  :engagement => 5
  :heirloom   => 10
  :drowned    => 17
}
