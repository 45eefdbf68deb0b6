// What the page shows of a tale's latest attempt, while it's told a handover at a time.
import ./handovers { Handover }
import ./seasons { Date, is_away }
import ./tale { Return, Tale, holder_after }
import ./town { Holder, Riddance }

// An attempt, as far as it has been told. The winning one has no chain, and only a repeat has
// `same_as`.
pub data Story {
  number: Int,
  riddance: Riddance,
  chain: List<Handover>,
  date: Date?,
  same_as: Size?,
}

// The whole story of a return. Attempts are numbered from 1.
pub fn story_of(past: Return, number: Int) -> Story {
  Story {
    number,
    riddance: past.riddance,
    chain: past.chain,
    date: past.date,
    same_as: past.same_as,
  }
}

// `steps` is how many handovers have been told, or none if they all have.
pub fn story_so_far(whole: Tale, steps: Size?) -> Story? {
  claim (result is none) == (whole.victory is none and whole.returns.is_empty())
  claim if whole.victory is some(riddance) and result is some(story) {
    story.number == whole.returns.size + 1 and story.riddance == riddance and story.chain.is_empty()
  }

  claim if whole.victory is none
      and whole.returns.last() is some(latest)
      and result is some(story) {
    story.number == whole.returns.size
      and story.riddance == latest.riddance
      and story.chain == latest.chain[..min(steps else latest.chain.size, latest.chain.size)]
  }

  // A story keeps the date of its own attempt, though a return has moved the tale on.
  claim if result is some(story) { story.date == whole.ring.date(story.number - 1) }

  // A story is marked as a repeat just as its return is, and a win never is.
  claim if result is some(story) {
    story.same_as == (if whole.victory is none { whole.returns.last()?.same_as } else { none })
  }

  if whole.victory is some(riddance) {
    return Story {
      number: whole.returns.size + 1,
      riddance,
      chain: [],
      date: whole.date(),
      same_as: none,
    }
  }

  var story = story_of(try whole.returns.last(), number: whole.returns.size)
  if steps is some(count) { story.chain.truncate(count) }
  story
}

pub fn holder_in(told: Story?) -> Holder {
  if told is some(it) { holder_after(it.riddance, it.chain) } else { :you }
}

// The ring is where a win left it, or with whoever hands it on next, or else with you.
pub proof fn ring_is_where_the_tale_has_it(whole: Tale, steps: Size?) {
  claim holder_in(story_so_far(whole, steps)) == holder_at(whole, steps)
}

// However much of an attempt has been told, the ring isn't with anyone who's away in its season.
pub proof fn nobody_away_has_the_ring(whole: Tale, steps: Size?) {
  claim if story_so_far(whole, steps) is some(story) {
    not is_away(holder_in(story), story.date?.season)
  }
}

spec fn holder_at(whole: Tale, steps: Size?) -> Holder {
  if whole.victory is some(riddance) { return riddance.holder }
  latest = whole.returns.last() else return :you
  if steps is some(count) and count < latest.chain.size { latest.chain[count].from } else { :you }
}
