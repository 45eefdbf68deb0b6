import ./habits { Habit }

table telltale(habit: Habit) -> Str {
  :window   => "window"
  :letters  => "your mail"
  :choir    => "choir"
  :cat      => "our cat "
  :fish     => "Friday"
  :buns     => " bun"
  :tea      => " tea,"
  :lunch    => "Sunday"
  :swim     => "swim"
  :quiz     => "quiz"
  :bargains => "bargain"
  :garden   => "carrot"
  :eggs     => "boiled egg"
  :walks    => "cliff walk"
  :birds    => "bird table"
  :fire     => " fire"
}

// Otherwise the words of a strip could bring back a habit that its chain has left out.
test "a caption only speaks of a habit if its handover depends on it" {
  for habit in Habit.all {
    mentions = Handover.all.filter(step => caption(step).contains(telltale(habit)))
    expect not mentions.is_empty() and mentions.all(step => step.habit == habit)
  }
}
