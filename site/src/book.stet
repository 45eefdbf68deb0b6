// What's kept between visits. Only the player's moves are saved, and each tale is played again from
// those, so no save can hold a return that fate wouldn't have made.
import json { Json }
import ./fate { fate_has_one_choice }
import ./habits { Habit, is_kept }
import ./par { is_possible_score, par }
import ./seasons { Date, is_away, is_next_season }
import ./tale { Ring, Tale, can_come_back, open_handovers, was_used }
import ./town { Riddance }

pub type Move = attempt(Riddance) | give_up(Habit)

// Each ring has a tale of its own, and `ring` says which is open. `bests` has the lowest score of
// each one's wins, as `Tale.hearts_lost` counts it. A save can say anything there, so read it by
// `best`. Other files can turn to a ring, but can only change its moves and its best by `play` and
// `start_over`.
pub type Book {
  pub ring: Ring = :engagement,
  moves: Map<Ring, List<Move>> = Map(),
  bests: Map<Ring, Int> = Map(),
}

pub Book is Json

pub fn Book.new() -> Book { Book {} }

// Until you win, you may leave the ring with anyone who isn't away, and end any habit of yours that
// a return has used.
pub spec fn is_allowed(tale: Tale, move: Move) -> Bool {
  match move {
    :attempt(riddance) => tale.victory is none and not is_away(riddance.holder, tale.season())
    :give_up(habit) =>
      tale.victory is none and is_kept(habit, tale.ended) and was_used(habit, tale.returns)
  }
}

// What a move does to a tale. Tale's own claims say which chain a return takes.
pub spec fn leads_to(earlier: Tale, move: Move, later: Tale) -> Bool {
  if not is_allowed(earlier, move) { return later == earlier }
  if later.ring != earlier.ring { return false }
  match move {
    :give_up(habit) => later.ended == earlier.ended + [habit]
      and later.returns == earlier.returns
      and later.victory is none
    :attempt(riddance) => later.ended == earlier.ended and is_outcome(earlier, riddance, later)
  }
}

// An attempt wins if the ring can't come back, and otherwise adds one return.
spec fn is_outcome(earlier: Tale, riddance: Riddance, later: Tale) -> Bool {
  if not can_come_back(earlier.ring, riddance, earlier.ended, earlier.season()) {
    return later.victory == riddance and later.returns == earlier.returns
  }

  later.victory is none
    and later.returns.last() is some(latest)
    and later.returns == earlier.returns + [latest]
    and latest.riddance == riddance
    and latest.sacrifices_before == earlier.ended.size
}

// A return moves the date on by one season, and any other move leaves it as it was.
spec fn keeps_time(earlier: Tale, later: Tale) -> Bool {
  if later.returns == earlier.returns { return later.date() == earlier.date() }
  if later.returns.size != earlier.returns.size + 1 { return false }
  was = earlier.date() else return later.date() is none
  later.date() is some(now) and is_next_season(was, now)
}

// The tale is where all of these moves lead, in order, from a fresh start.
pub spec fn is_tale_of(tale: Tale, ring: Ring, moves: [Move]) -> Bool {
  if moves.size == 0 {
    return tale.ring == ring
      and tale.ended.size == 0
      and tale.returns.size == 0
      and tale.victory is none
  }

  any earlier: Tale {
    is_tale_of(earlier, ring, moves[..moves.size - 1])
      and leads_to(earlier, moves[moves.size - 1], tale)
  }
}

// Returns false, and changes nothing, if the rules don't allow the move.
fn make_move(edit tale: Tale, move: Move) -> Bool {
  claim result == is_allowed(old tale, move) and leads_to(old tale, move, tale)
  claim result or identical(tale, old tale)
  claim keeps_time(old tale, tale)

  // A year is lost just when winter turns to spring.
  claim tale.years_lost() - (old tale).years_lost()
    == (if (old tale).season() == :winter and tale.season() == :spring { 1 } else { 0 })

  // No move brings back a habit, rewrites a return or undoes a win.
  claim (old tale.ended).is_prefix_of(tale.ended) and (old tale.returns).is_prefix_of(tale.returns)
  claim if old tale.victory is not none { not result }

  match move {
    :attempt(riddance) if tale.can_attempt(riddance) => tale.attempt(riddance)
    :give_up(habit) if tale.can_give_up(habit) => tale.give_up(habit)
    else => return false
  }

  true
}

fn replay(ring: Ring, moves: [Move]) -> Tale {
  claim is_tale_of(result, ring, moves)

  var tale = Tale(ring)
  for move in moves { _ = make_move(edit tale, move) }

  tale
}

pub spec fn Book.moves_of(self, ring: Ring) -> [Move] { @moves.get(ring) else [] }

pub fn Book.tale(self) -> Tale {
  claim is_tale_of(result, @ring, @moves_of(@ring))

  replay(@ring, @moves.get(@ring) else [])
}

pub fn Book.tale_before_last_move(self) -> Tale {
  claim is_tale_of(result, @ring, @moves_of(@ring)[..max(@moves_of(@ring).size - 1, 0)])

  moves = @moves.get(@ring) else []
  replay(@ring, moves[..max(moves.size - 1, 0)])
}

// A saved best that no win could have scored counts as none, and the rest of the save is kept.
pub fn Book.best(self, ring: Ring) -> Int? {
  claim if result is some(hearts) { @bests.get(ring) == hearts and hearts >= par(ring) }
  claim (result is not none)
    == (@bests.get(ring) is some(hearts) and is_possible_score(ring, hearts))

  hearts = try @bests.get(ring)
  if is_possible_score(ring, hearts) { hearts } else { none }
}

pub fn Book.play(edit self, move: Move) {
  // A move is written down just when it's allowed, and only in the open tale.
  claim @moves_of(@ring)
    == old @moves_of(@ring) + (if is_allowed(old @tale(), move) { [move] } else { [] })
  claim leaves_other_tales(old self, self)

  // The tale that's read back from the book has gone on by just that move.
  claim leads_to(old @tale(), move, @tale())
  claim keeps_time(old @tale(), @tale())

  // Only the move that wins changes a best, and it keeps the better of the two scores.
  spec score = old @tale().hearts_lost()
  claim if old @tale().victory is none and @tale().victory is not none {
    @bests.get(@ring) == min(score, old @best(@ring) else score)
  } else {
    @bests == old @bests
  }

  var tale = @tale()
  if not make_move(edit tale, move) { return }

  @moves.get_or_insert(@ring, []).push(move)
  if tale.victory is not none {
    lost = tale.hearts_lost()
    @bests[@ring] = min(lost, @best(@ring) else lost)
  }

  prove @moves_of(@ring) == old @moves_of(@ring) + [move]
  proof moves_tell_one_tale(tale, @tale(), @ring, @moves_of(@ring))
}

pub fn Book.start_over(edit self) {
  claim @tale() == Tale(@ring)
  claim @tale().date()
    == (if @ring == :eternity { Date { season: :spring, year: 1 } } else { none })
  claim leaves_other_tales(old self, self) and @bests == old @bests

  @moves[@ring] = []
}

// Whether the two books differ only in which ring is open, if at all.
pub fn Book.has_same_tales(self, other: Book) -> Bool {
  @moves == other.moves and @bests == other.bests
}

spec fn leaves_other_tales(was: Book, now: Book) -> Bool {
  now.ring == was.ring
    and (every ring: Ring {
      ring == was.ring
        or (now.moves_of(ring) == was.moves_of(ring) and now.bests.get(ring) == was.bests.get(ring))
    })
}

// No ring's moves or best have changed, though another ring may be open.
pub spec fn keeps_every_tale(was: Book, now: Book) -> Bool {
  every ring: Ring {
    now.moves_of(ring) == was.moves_of(ring) and now.bests.get(ring) == was.bests.get(ring)
  }
}

// A save can only be told one way.
pub proof fn moves_tell_one_tale(a: Tale, b: Tale, ring: Ring, moves: [Move]) {
  require is_tale_of(a, ring, moves) and is_tale_of(b, ring, moves)
  claim a == b

  if moves.last() is some(move) {
    rest = moves[..moves.size - 1]
    prove every x: Tale {
      every y: Tale {
        if is_tale_of(x, ring, rest) and is_tale_of(y, ring, rest) { x == y }
      }
    } by {
      moves_tell_one_tale(x, y, ring, rest)
    }

    prove every x: Tale {
      if leads_to(x, move, a) and leads_to(x, move, b) { a == b }
    } by {
      move_has_one_outcome(x, move, a, b)
    }
  }
}

proof fn move_has_one_outcome(earlier: Tale, move: Move, a: Tale, b: Tale) {
  require leads_to(earlier, move, a) and leads_to(earlier, move, b)
  claim a == b

  if move is :attempt(riddance) and a.returns.size > earlier.returns.size {
    at = earlier.returns.size
    fate_has_one_choice(
      a.returns[at].chain,
      b.returns[at].chain,
      riddance.holder,
      open_handovers(earlier.ended, earlier.season()),
    )
  }
}

// However long a tale goes on, its past stands, and no habit that was ended is in a later return.
pub proof fn the_past_stands(earlier: Tale, later: Tale, ring: Ring, moves: [Move], made: Size) {
  require made <= moves.size
  require is_tale_of(earlier, ring, moves[..made]) and is_tale_of(later, ring, moves)
  claim goes_on_from(earlier, later)

  if made == moves.size {
    moves_tell_one_tale(earlier, later, ring, moves)
  } else {
    rest = moves[..moves.size - 1]
    prove every between: Tale {
      if is_tale_of(between, ring, rest) { goes_on_from(earlier, between) }
    } by {
      the_past_stands(earlier, between, ring, rest, made)
    }
  }
}

pub spec fn goes_on_from(earlier: Tale, later: Tale) -> Bool {
  earlier.ended.is_prefix_of(later.ended)
    and earlier.returns.is_prefix_of(later.returns)
    and (earlier.victory is none or later == earlier)
    and (every at in earlier.returns.size..later.returns.size {
      every step in later.returns[at].chain {
        every habit in earlier.ended { step.habit != habit }
      }
    })
}
