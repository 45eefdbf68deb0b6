import test_tabs { BoundingBox, BrowserTab, css }
import ./book { Move }
import ./fate { cost_of }
import ./helpers/moves { long_tale, tries, waiting_for_a_ship }
import ./helpers/playing { open_saved }
import ./helpers/saves { stored_book }
import ./helpers/screen { is_inside }
import ./tale { Ring }

with test_tabs

// This wins the eternity ring for 25 hearts, and leaves fate nothing but the miracle.
const miracle_tale: List<Move> = [
  :attempt(:to_child), :give_up(:letters), :attempt(:down_well), :give_up(:garden), :give_up(:quiz),
  :attempt(:in_plots), :give_up(:fire), :attempt(:at_stall), :give_up(:lunch), :attempt(:down_well),
  :give_up(:tea), :attempt(:to_child), :give_up(:buns), :attempt(:at_stall), :give_up(:bargains),
  :attempt(:to_vicar), :give_up(:choir), :attempt(:at_gull),
]

// A test can't set the browser's type. But the page is laid out in rems, so a narrower window gives
// it the same room, or a little less, since its borders don't shrink.
fn resize_for_type(tab: BrowserTab, width: Int, type_size: Int) {
  tab.resize(width * 16 / type_size, 700)
}

// Each coin is round, clear of the others, and inside one of the frames.
fn expect_whole_coins(tab: BrowserTab, frame: Str, count: Int) {
  (frames, coins) = (tab.bounding_boxes(css(frame)), tab.bounding_boxes(css("{frame} .coin")))
  expect coins.size == count
  expect coins.filter(coin => not frames.any(box => is_inside(coin, box))) == []
  expect coins.all(coin => (coin.width - coin.height).abs() < 0.1 and coin.width > 12.0)
  expect coins.all(coin => coins.count(other => other.overlaps(coin)) == 1)
  expect not tab.overflows_horizontally(css("html, [role=tablist], dialog, {frame}"))
}

test "the miracle's 20 coins and fate's 13 are whole on a phone, in any size of type" {
  set_time_limit(120s)
  tab = open_saved(:eternity, miracle_tale)
  expect tab.texts(css("#story h2"))[0].starts_with("Attempt 9: Throw it at a gull")
  expect tab.texts(css(".verdict")) == ["You gave up 25 hearts. It can be done for 12."]
  tab.click("Read the plan that fate couldn't afford: 20 coins")
  for width in [320, 390] {
    for type_size in [16, 20, 24] {
      resize_for_type(tab, width, type_size)
      expect_whole_coins(tab, ".near-miss .panel", 20)
      expect_whole_coins(tab, ".account", 13)
    }
  }
}

test "with every ring, at any width and size of type, each coin on the page is whole" {
  set_time_limit(120s)
  ring = Ring.all[each(0..4)]
  tab = open_saved(ring, [:attempt(:at_stall)])
  spent = cost_of(stored_book(tab).tale().returns[0].chain)
  for (width, type_size) in [
    (320, 24), (360, 24), (390, 24), (320, 18), (320, 16), (640, 16), (1280, 16),
  ] {
    resize_for_type(tab, width, type_size)
    expect_whole_coins(tab, ".panel", spent)
    expect_whole_coins(tab, ".account", ring.allowance)
  }
}

test "the diary's strips have the least room, and keep their coins whole beside any habit" {
  set_time_limit(120s)
  tab = open_saved(:drowned, long_tale)
  resize_for_type(tab, 320, 24)
  for at, past in stored_book(tab).tale().returns {
    tab.click(css(".entry:nth-last-child({at + 1}) button"))
    expect_whole_coins(tab, "dialog .panel", cost_of(past.chain))
    tab.press("escape")
  }
}

test "the ending with the longest button doesn't scroll sideways in large type" {
  tab = open_saved(:heirloom, waiting_for_a_ship + tries(:to_sailor, 1))
  resize_for_type(tab, 320, 24)
  expect tab.is_visible("Next: The drowned king's ring")
  expect_whole_coins(tab, ".account", 9)
}
