// The rules of one tale: the attempts to lose a ring, its returns, and the habits that are ended.
import ./fate { cheapest_chain, cost_of, fate_has_one_choice, is_fates_choice, leads_home }
import ./habits { Habit, is_kept, total_hearts }
import ./handovers { Handover }
import ./seasons { Date, Season, date_after, is_asleep, is_away }
import ./town { Holder, Riddance }

// `allowance` is how many coins of coincidence fate may spend on each return.
pub table Ring | allowance: u8 | has_seasons: Bool | title: Str {
  engagement   | 7             | false             | "Gerald's ring"
  heirloom     | 9             | false             | "Aunt Maud's ring"
  drowned      | 12            | false             | "The drowned king's ring"
  eternity     | 13            | true              | "The eternity ring"
}

// The date in this ring's tale after so many returns, if it has seasons.
pub fn Ring.date(self, return_count: Size) -> Date? {
  if @has_seasons { date_after(return_count) } else { none }
}

// `sacrifices_before` is how many habits had been ended when the attempt was made. A repeat has
// `same_as`, which is the number of the attempt that first told its story, counting from 1.
pub data Return {
  riddance: Riddance,
  chain: List<Handover>,
  sacrifices_before: Size,
  date: Date?,
  same_as: Size?,
}

pub type Tale {
  pub readonly ring: Ring,
  pub readonly ended: List<Habit>,
  pub readonly returns: List<Return>,
  pub readonly victory: Riddance?,
}
  // Every return is an unbroken chain to you, which fate could afford.
  claim every past in @returns { leads_home(past.chain, past.riddance.holder, Handover.all) }
  claim every past in @returns { cost_of(past.chain) <= @ring.allowance }
  // A habit that has been ended never appears in a later return.
  claim every past in @returns {
    past.sacrifices_before <= @ended.size and avoids(past.chain, @ended[..past.sacrifices_before])
  }
  // Each return has a season of its own, and nobody who's away in it has the ring.
  claim every at, past in @returns { past.date == @ring.date(at) }
  claim every past in @returns {
    not is_away(past.riddance.holder, past.date?.season)
      and (every step in past.chain { not is_away(step.to, past.date?.season) })
  }
  claim if @victory is some(riddance) {
    not is_away(riddance.holder, @ring.date(@returns.size)?.season)
  }
  // Every return took the best chain that was open at the time.
  claim every past in @returns {
    is_fates_choice(
      past.chain,
      past.riddance.holder,
      open_handovers(@ended[..past.sacrifices_before], past.date?.season),
    )
  }
  // A repeat, and nothing else, names the latest earlier attempt that wasn't one.
  claim every at, past in @returns { (past.same_as is not none) == is_repeat(@returns, at) }
  claim every at, past in @returns {
    if past.same_as is some(number) {
      1 <= number <= at
        and @returns[number - 1].same_as is none
        and (every between in number..at { @returns[between].same_as is not none })
    }
  }
  // You're never told that two different stories are the same.
  claim every past in @returns {
    if past.same_as is some(number) {
      @returns.get(number - 1) is some(first)
        and first.riddance == past.riddance
        and first.chain == past.chain
    }
  }
  // A tale that has been won has no way back that fate can afford.
  claim if @victory is some(riddance) {
    not can_come_back(@ring, riddance, @ended, @ring.date(@returns.size)?.season)
  }
  // No habit is ended twice, and none before a return has used it.
  claim every at, habit in @ended { not @ended[..at].has(habit) }
  claim every habit in @ended { was_used(habit, @returns) }

pub spec fn can_come_back(ring: Ring, riddance: Riddance, ended: [Habit], season: Season?) -> Bool {
  any chain: List<Handover> {
    leads_home(chain, riddance.holder, open_handovers(ended, season))
      and cost_of(chain) <= ring.allowance
  }
}

pub spec fn was_used(habit: Habit, history: [Return]) -> Bool {
  any past in history {
    any step in past.chain { step.habit == habit }
  }
}

// The same way and the same chain as the return before it, with no habit ended between the two.
spec fn is_repeat(history: [Return], at: Int) -> Bool {
  0 < at < history.size
    and history[at].riddance == history[at - 1].riddance
    and history[at].chain == history[at - 1].chain
    and history[at].sacrifices_before == history[at - 1].sacrifices_before
}

spec fn avoids(chain: [Handover], habits: [Habit]) -> Bool {
  every step in chain {
    every habit in habits { step.habit != habit }
  }
}

// Whether your habits allow the handover. It may still be asleep for a season.
pub fn is_open(step: Handover, ended: [Habit]) -> Bool {
  // Other claims are worded with this function, and would share a slip in it. Sheer chance is
  // always open, and any other handover just while you have its habit.
  claim result == (if step.habit is some(habit) { is_kept(habit, ended) } else { true })

  is_kept(step.habit else return true, ended)
}

// The handovers that fate may use in this season, once these habits have been ended.
pub fn open_handovers(ended: [Habit], season: Season?) -> List<Handover> {
  // Fate is given no handover that's shut or asleep, and is denied no other. The claims of
  // `is_open` and `is_asleep` say which those are.
  claim every step: Handover {
    result.has(step) == (is_open(step, ended) and not is_asleep(step, season))
  }

  prove every step: Handover { Handover.all[Int(step)] == step and Handover.all.has(step) }
  Handover.all.filter(step => is_open(step, ended) and not is_asleep(step, season))
}

pub fn Tale.new(ring: Ring) -> Tale { Tale { ring, ended: [], returns: [], victory: none } }

// The date of the next attempt, or of the one that won.
pub fn Tale.date(self) -> Date? { @ring.date(@returns.size) }

pub fn Tale.season(self) -> Season? { @date()?.season }

// How many times winter has turned to spring.
pub fn Tale.years_lost(self) -> Int { (@date() else return 0).year - 1 }

// The score: the hearts of the habits that were ended, and a heart for each year.
pub fn Tale.hearts_lost(self) -> Int {
  claim result == total_hearts(@ended) + (if @ring == :eternity { @returns.size / 4 } else { 0 })

  total_hearts(@ended) + @years_lost()
}

pub fn Tale.can_attempt(self, riddance: Riddance) -> Bool {
  @victory is none and not is_away(riddance.holder, @season())
}

// Gets rid of the ring. Either fate brings it back, or the tale is won.
pub fn Tale.attempt(edit self, riddance: Riddance) {
  require @can_attempt(riddance)
  spec open = open_handovers(old @ended, old @season())

  // You win just when no chain fits the allowance.
  claim (@victory is none) == (any chain: List<Handover> {
    leads_home(chain, riddance.holder, open) and cost_of(chain) <= @ring.allowance
  })

  claim if @victory is some(last) { last == riddance and @returns == old @returns }

  // Otherwise there's one more return, by the cheapest chain that's open.
  claim if @victory is none {
    @returns.last() is some(latest)
      and @returns == old @returns + [latest]
      and latest.riddance == riddance
      and latest.sacrifices_before == @ended.size
      and latest.date == old @date()
      and leads_home(latest.chain, riddance.holder, open)
      and (every other: List<Handover> {
        if leads_home(other, riddance.holder, open) { cost_of(latest.chain) <= cost_of(other) }
      })
  }

  // No return leaves you helpless. You can always break its last link.
  claim if @victory is none and @returns.last() is some(latest) {
    latest.chain.last() is some(step) and step.habit is some(habit) and @can_give_up(habit)
  }

  // With no seasons, the same way twice running is a repeat unless a habit was ended in between.
  claim if not @ring.has_seasons
      and (old @returns).last() is some(previous)
      and previous.riddance == riddance
      and previous.sacrifices_before == @ended.size {
    @victory is none and @returns.last() is some(latest) and latest.same_as is not none
  }

  claim @ended == old @ended and @ring == old @ring

  // Fate searches even for the same way twice running, since a new season may change its choice.
  if cheapest_chain(riddance.holder, open_handovers(@ended, @season())) is some(chain)
      and cost_of(chain) <= @ring.allowance {
    proof last_link_is_a_habit(chain, riddance, @ring)
    proof fate_chooses_as_before(self, riddance, chain)
    same_as = @repeated_attempt(riddance, chain)
    @returns.push(Return {
      riddance,
      chain,
      sacrifices_before: @ended.size,
      date: @date(),
      same_as,
    })
  } else {
    @victory = riddance
  }
}

// The number of the attempt that the next return would repeat, if it took this way and this chain.
fn Tale.repeated_attempt(self, riddance: Riddance, chain: [Handover]) -> Size? {
  previous = try @returns.last()
  if previous.riddance != riddance or previous.sacrifices_before != @ended.size { return none }
  if previous.chain != chain { return none }
  previous.same_as else @returns.size
}

// Without seasons, only a vow can change what's open, and fate has one choice among the same
// chains.
proof fn fate_chooses_as_before(tale: Tale, riddance: Riddance, chain: List<Handover>) {
  require is_fates_choice(chain, riddance.holder, open_handovers(tale.ended, tale.season()))
  claim if not tale.ring.has_seasons
      and tale.returns.last() is some(previous)
      and previous.riddance == riddance
      and previous.sacrifices_before == tale.ended.size {
    previous.chain == chain
  }

  if not tale.ring.has_seasons
      and tale.returns.last() is some(previous)
      and previous.riddance == riddance
      and previous.sacrifices_before == tale.ended.size {
    fate_has_one_choice(previous.chain, chain, riddance.holder, open_handovers(tale.ended, none))
  }
}

// Sheer chance can only hand you the ring by a miracle, which fate can never afford.
proof fn last_link_is_a_habit(chain: [Handover], riddance: Riddance, ring: Ring) {
  require leads_home(chain, riddance.holder, Handover.all) and cost_of(chain) <= ring.allowance
  claim chain.last() is some(step) and step.habit is not none

  prove chain[chain.size - 1].cost <= cost_of(chain)
}

pub fn Tale.has_seen(self, step: Handover) -> Bool { @returns.any(past => past.chain.has(step)) }

// The habits that were ended between this return and the next.
pub fn Tale.ended_after(self, index: Size) -> [Habit] {
  until = @returns.get(index + 1)?.sacrifices_before else @ended.size
  @ended[@returns[index].sacrifices_before..until]
}

// How many of the returns have made use of this habit.
pub fn Tale.times_used(self, habit: Habit) -> Int {
  @returns.count(past => past.chain.any(step => step.habit == habit))
}

// You can only end a habit that a return has taught you about.
pub fn Tale.can_give_up(self, habit: Habit) -> Bool {
  claim result == (@victory is none and is_kept(habit, @ended) and was_used(habit, @returns))

  @victory is none and is_kept(habit, @ended) and @times_used(habit) > 0
}

pub fn Tale.give_up(edit self, habit: Habit) {
  require @can_give_up(habit)
  claim @ended == old @ended + [habit] and not (old @ended).has(habit)
  claim @returns == old @returns and @victory == old @victory and @ring == old @ring

  @ended.push(habit)
}

// The cost of the cheapest way back that can be pieced together from the returns so far. Fate may
// know a cheaper one.
pub fn Tale.known_cost(self, riddance: Riddance) -> Int? {
  claim if result is some(cost) {
    any chain: List<Handover> { @is_known_way(chain, riddance) and cost_of(chain) == cost }
  }

  claim every chain: List<Handover> {
    if @is_known_way(chain, riddance) { result is some(cost) and cost <= cost_of(chain) }
  }

  claim if is_away(riddance.holder, @season()) { result is none }

  known = open_handovers(@ended, @season()).filter(step => @has_seen(step))
  cost_of(try cheapest_chain(riddance.holder, known))
}

spec fn Tale.is_known_way(self, chain: [Handover], riddance: Riddance) -> Bool {
  leads_home(chain, riddance.holder, open_handovers(@ended, @season()))
    and (every step in chain {
      any past in @returns { past.chain.has(step) }
    })
}

// Who has the ring once the given part of its journey has been told.
pub fn holder_after(riddance: Riddance, told: [Handover]) -> Holder {
  told.last()?.to else riddance.holder
}
