// What's kept between visits. Only the player's moves are saved, and each tale is played again from
// those, so no save can hold a return that fate wouldn't have made.
import json { Json }
import ./habits { Habit, total_joy }
import ./tale { Ring, Tale }
import ./town { Riddance }

pub type Move = attempt(Riddance) | give_up(Habit)

// Each ring has a tale of its own, and `ring` says which is open. `bests` has the least joy that
// each has been lost for.
pub data Book {
  ring: Ring = :engagement,
  moves: Map<Ring, List<Move>> = Map(),
  bests: Map<Ring, Int> = Map(),
}

Book is Json

// Returns false, and changes nothing, if the rules don't allow the move.
fn make_move(edit tale: Tale, move: Move) -> Bool {
  claim result or identical(tale, old tale)

  // No move brings back a habit, rewrites a return or undoes a win.
  claim (old tale.ended).is_prefix_of(tale.ended) and (old tale.returns).is_prefix_of(tale.returns)
  claim if old tale.victory is not none { not result }

  match move {
    :attempt(riddance) if tale.victory is none => tale.attempt(riddance)
    :give_up(habit) if tale.can_give_up(habit) => tale.give_up(habit)
    else => return false
  }

  true
}

fn replay(ring: Ring, moves: [Move]) -> Tale {
  var tale = Tale(ring)
  for move in moves { _ = make_move(edit tale, move) }
  tale
}

pub fn Book.tale(self) -> Tale { replay(@ring, @moves.get(@ring) else []) }

pub fn Book.tale_before_last_move(self) -> Tale {
  moves = @moves.get(@ring) else []
  replay(@ring, moves[..max(moves.size - 1, 0)])
}

pub fn Book.play(edit self, move: Move) {
  var tale = @tale()
  if not make_move(edit tale, move) { return }

  @moves.get_or_insert(@ring, []).push(move)
  if tale.victory is not none {
    lost = total_joy(tale.ended)
    @bests[@ring] = min(lost, @bests.get(@ring) else lost)
  }
}

pub fn Book.start_over(edit self) { @moves[@ring] = [] }
