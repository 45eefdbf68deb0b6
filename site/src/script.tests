import crc
import ./habits { Habit }
import ./town { Riddance }

table telltale(habit: Habit) -> Str {
  :window   => "window"
  :letters  => "your mail"
  :choir    => "choir"
  :cat      => "our cat "
  :fish     => "Friday"
  :buns     => " bun"
  :tea      => " tea,"
  :lunch    => "Sunday"
  :swim     => "swim"
  :quiz     => "quiz"
  :bargains => "bargain"
  :garden   => "carrot"
  :eggs     => "boiled egg"
  :walks    => "cliff walk"
  :birds    => "bird table"
  :fire     => " fire"
}

// Otherwise the words of a strip could bring back a habit that its chain has left out.
test "a caption only speaks of a habit if its handover depends on it" {
  for habit in Habit.all {
    mentions = Handover.all.filter(step => caption(step).contains(telltale(habit)))
    expect not mentions.is_empty() and mentions.all(step => step.habit == habit)
  }
}

// Words that could call the habit to mind.
table vocabulary(habit: Habit) -> Str {
  :window   => "window windowsill sill sash casement curtain"
  :letters  => "letter lima peru inés pen pal mail post envelope stamp postcard"
  :choir    => "choir hymn hymnbook alto sing singing sang song rehearsal"
  :cat      => "cat admiral kitten puss purr prrr mrrp meow"
  :fish     => "fish friday haddock supper backbone"
  :buns     => "bun saffron crumb"
  :tea      => "tea teatime teacup kettle visit visiting cake"
  :lunch    => "lunch lunches sunday roast dinner plate visit visiting"
  :swim     => "swim swimming swam bathe bathing dip towel"
  :quiz     => "quiz team tiebreak trivia pub"
  :bargains => "bargain teapot haggle refund"
  :garden   => "garden gardening carrot allotment"
  :eggs     => "egg eggcup boiled omelet friday"
  :walks    => "walk walking cliff stroll ramble hike"
  :birds    => "bird birdseed feeder robin"
  :fire     => "fire fireside fireplace hearth grate soot"
}

// These use such a word for something that goes on without you.
table innocent_words(step: Handover) -> Str {
  :mackerel_to_skipper or :fishmonger_to_cat => "fish"
  :crab_to_skipper                           => "strolls"
  :child_to_postie                           => "stamp"
  :sailor_to_postie                          => "mail envelope"
  :stall_to_child                            => "dip"
  :hen_to_baker                              => "egg"
  else                                       => ""
}

fn words_in(text: Str) -> List<Text> {
  var plain = text.lower_ascii()
  for mark in ".,:;!?'-—…()".chars { plain = plain.replace("{mark}", " ") }
  plain.words().list().map(word => copy word)
}

fn habits_recalled_by(word: Str) -> List<Habit> {
  Habit.all.filter(
    habit => vocabulary(habit).words().list().any(it => word == it or word == "{it}s")
  )
}

// The words that recall some habit, but not the one that the panel depends on.
fn stray_words(text: Str, habit: Habit?) -> List<Text> {
  words_in(text).filter(word => {
    recalled = habits_recalled_by(word)
    not recalled.is_empty() and not recalled.any(it => habit == it)
  })
}

expect stray_words("Tam posts it along with your letter to Lima.", none)
  == ["posts", "letter", "lima"]

expect stray_words("Your mother spots it on her way to have you to lunch.", none) == ["lunch"]
expect stray_words("Admiral's had your Friday egg!", :eggs) == ["admiral"]

fn all_said(step: Handover) -> Text { "{caption(step)} {remark(step)}" }

test "no caption or bubble has a word for a habit that its panel doesn't depend on" {
  for step in Handover.all {
    expect stray_words(all_said(step), step.habit) == words_in(innocent_words(step))
  }

  for riddance in Riddance.all {
    expect stray_words("{riddance.caption()} {riddance.remark}", none) == []
  }
}

// Whatever words a habit is put in, it's something of yours, or that you do.
test "sheer chance only speaks of you in ways that are true of any life" {
  harmless = [
    "your mother",
    "chimney that you know",
    "chimney, which is yours",
    "you yawn",
    "your finger",
    "bless you",
  ]
  for step in Handover.all.filter(step => step.habit is none) {
    var text = all_said(step).lower_ascii()
    for phrase in harmless { text = text.replace(phrase, "") }
    expect not words_in(text).any(word => word is "you" | "your" | "yours" | "yourself")
  }
}

// No list of words catches every paraphrase. So if this fails, read each line that has changed as a
// player would who has ended every other habit. If it's still true, put the new checksum here.
test "every caption and bubble has been read for ended habits" {
  lines =
    Handover.all.map(step => all_said(step)) + Riddance.all.map(it => "{it.caption()} {it.remark}")
  expect crc.crc32(0, lines.join("\n")) == 182006027
}
