// Runs of moves that the tests share.
import ../book { Book, Move }
import ../habits { Habit }
import ../tale { Ring }
import ../town { Riddance }

// Tries one way so many times. With the eternity ring, each try lets a season go by.
pub fn tries(way: Riddance, count: Size) -> List<Move> { List.filled(count, Move.attempt(way)) }

// Tries one way again and again, and ends the next of these habits after each return.
pub fn tries_with_vows(way: Riddance, vows: [Habit]) -> List<Move> {
  vows.flat_map(habit => [Move.attempt(way), Move.give_up(habit)])
}

// Turns to a ring, and makes these moves in its tale.
pub fn play_in(edit book: Book, ring: Ring, moves: [Move]) {
  book.ring = ring
  for move in moves { book.play(move) }
}

// After this, a throw off the pier is the cheapest win over Gerald's ring.
pub const shutting_out_the_sea = tries_with_vows(:off_pier, [:fish, :swim, :walks])

// After this, a sale to a sailor is the cheapest win over Aunt Maud's ring.
pub const waiting_for_a_ship = tries_with_vows(:to_sailor, [:quiz, :letters, :lunch])

// After this, a sale at the stall is the cheapest win over the eternity ring.
pub const biding_time: List<Move> = [
  :attempt(:at_stall), :give_up(:lunch), :attempt(:to_skipper), :attempt(:at_stall),
  :give_up(:bargains), :attempt(:to_vicar), :give_up(:tea), :attempt(:to_vicar), :give_up(:choir),
  :attempt(:to_skipper),
]

// After this, a sixteenth throw off the pier wins over the eternity ring, in winter.
pub const fifteen_throws = tries_with_vows(:off_pier, [
  :fish, :swim, :buns, :cat, :walks, :quiz, :fire, :letters, :tea, :birds, :lunch, :eggs, :garden,
  :bargains, :window,
])

// The drowned king's ring comes back from all fourteen of these throws.
pub const long_tale = tries_with_vows(:down_well, [
  :garden, :tea, :choir, :lunch, :letters, :bargains, :fish, :buns, :swim, :walks, :cat, :quiz,
  :fire, :eggs,
])
