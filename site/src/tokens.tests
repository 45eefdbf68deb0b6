import test_tabs { BoundingBox, BrowserTab, css }
import ./book { Move }
import ./playing { open_saved }

with test_tabs

// This wins the eternity ring for 25 hearts, and leaves fate nothing but the miracle.
const miracle_tale: List<Move> = [
  :attempt(:to_child), :give_up(:letters), :attempt(:down_well), :give_up(:garden), :give_up(:quiz),
  :attempt(:in_plots), :give_up(:fire), :attempt(:at_stall), :give_up(:lunch), :attempt(:down_well),
  :give_up(:tea), :attempt(:to_child), :give_up(:buns), :attempt(:at_stall), :give_up(:bargains),
  :attempt(:to_vicar), :give_up(:choir), :attempt(:at_gull),
]

// A test can't set the browser's type. But the page is laid out in rems, so a narrower window gives
// it the same room, or a little less, since its borders don't shrink.
fn resize_for_type(tab: BrowserTab, width: Int, type_size: Int) {
  tab.resize(width * 16 / type_size, 700)
}

fn is_inside(inner: BoundingBox, outer: BoundingBox) -> Bool {
  outer.x <= inner.x
    and inner.x + inner.width <= outer.x + outer.width
    and outer.y <= inner.y
    and inner.y + inner.height <= outer.y + outer.height
}

// Each coin is round, clear of the others, and inside one of the frames.
fn expect_whole_coins(tab: BrowserTab, frame: Str, count: Int) {
  (frames, coins) = (tab.bounding_boxes(css(frame)), tab.bounding_boxes(css("{frame} .coin")))
  expect coins.size == count
  expect coins.filter(coin => not frames.any(box => is_inside(coin, box))) == []
  expect coins.all(coin => (coin.width - coin.height).abs() < 0.1 and coin.width > 12.0)
  expect coins.all(coin => coins.count(other => other.overlaps(coin)) == 1)
  expect not tab.overflows_horizontally(css("html, {frame}"))
}

test "the miracle's 20 coins and fate's 13 are whole on a phone, in any size of type" {
  set_time_limit(120s)
  tab = open_saved(:eternity, miracle_tale)
  expect tab.texts(css("#story h2"))[0].starts_with("Attempt 9: Throw it at a gull")
  expect tab.texts(css(".verdict")) == ["You gave up 25 hearts. It can be done for 12."]
  tab.click("Read the plan that fate couldn't afford: 20 coins")
  for width in [320, 390] {
    for type_size in [16, 20, 24] {
      resize_for_type(tab, width, type_size)
      expect_whole_coins(tab, ".near-miss .panel", 20)
      expect_whole_coins(tab, ".account", 13)
    }
  }
}
