// The player's habits, which are the only part of the town that the player can change.

// `hearts` is what it costs to give a habit up.
pub table Habit | hearts: u8 | title: Str             | vow: Str {
  window        | 1          | "An open window"       | "Nail the window shut"
  letters       | 2          | "Letters from Lima"    | "Stop the mail"
  choir         | 2          | "Singing in the choir" | "Leave the choir"
  cat           | 4          | "Admiral, your cat"    | "Send the cat away"
  fish          | 2          | "Fish on Fridays"      | "Give up fish"
  buns          | 2          | "Saffron buns"         | "Give up buns"
  tea           | 3          | "Tea next door"        | "Stop going to tea"
  lunch         | 5          | "Sundays with Mother"  | "Stop visiting Mother"
  swim          | 2          | "The morning swim"     | "Give up swimming"
  quiz          | 3          | "Quiz night"           | "Quit the quiz team"
  bargains      | 1          | "Bargain hunting"      | "Swear off bargains"
  garden        | 3          | "Growing carrots"      | "Abandon the carrots"
  eggs          | 1          | "Eggs on Fridays"      | "Give up eggs"
  walks         | 1          | "Cliff walks"          | "Give up walking"
  birds         | 1          | "Feeding the birds"    | "Fell the bird table"
  fire          | 2          | "Nights by the fire"   | "Let the fire go out"
}

// A life doesn't stay empty. Some habits only begin when another ends, and this is that other.
pub table predecessor(habit: Habit) -> Habit? {
  :eggs  => :fish
  :walks => :swim
  :birds => :cat
  :fire  => :quiz
  else   => none
}

// Whether the player has this habit, after ending the given ones.
pub fn is_kept(habit: Habit, ended: [Habit]) -> Bool {
  claim if ended.has(habit) { not result }
  claim if not ended.has(habit) and predecessor(habit) is none { result }
  claim if not ended.has(habit) and predecessor(habit) is some(earlier) {
    result == ended.has(earlier)
  }

  if ended.has(habit) { return false }
  ended.has(predecessor(habit) else return true)
}

// The habit that the player takes up on ending this one.
pub fn successor(habit: Habit) -> Habit? {
  Habit.all.first_where(other => predecessor(other) == habit)
}

pub fn total_hearts(habits: [Habit]) -> Int { habits.sum(habit => Int(habit.hearts)) }
