import ./helpers/moves { play_in, shutting_out_the_sea, tries, tries_with_vows }

const win_at_sea = shutting_out_the_sea + tries(:off_pier, 1)
const wasted_tea = tries_with_vows(:to_vicar, [:tea])

test "the best win is remembered, through a worse one and a fresh start" {
  var book = Book {}
  for (is_wasteful, best) in [(true, 8), (false, 5), (true, 5)] {
    if is_wasteful { play_in(edit book, :engagement, wasted_tea) }
    play_in(edit book, :engagement, win_at_sea)
    book.start_over()
    expect book.bests.get(:engagement) == best and book.tale() == Tale(:engagement)
  }
}

test "a saved best only counts from par up to the 35 hearts that there are" {
  for (ring, least) in [(Ring.engagement, 5), (Ring.heirloom, 10), (Ring.drowned, 17)] {
    var book = Book {}
    for hearts in [Int.min_value(), -3, 0, least - 1, 36, Int.max_value()] {
      book.bests[ring] = hearts
      expect book.best(ring) is none
    }

    for hearts in least..=35 {
      book.bests[ring] = hearts
      expect book.best(ring) == hearts
    }
  }
}

test "a saved best for the eternity ring counts from 12 up, with no limit" {
  var book = Book {}
  for hearts in [Int.min_value(), 0, 11, 12, 35, 36, Int.max_value()] {
    book.bests[:eternity] = hearts
    expect book.best(:eternity) == (if hearts < 12 { none } else { hearts })
  }
}

test "each ring keeps its own tale" {
  var book = Book {}
  play_in(edit book, :engagement, wasted_tea)
  book.ring = :drowned
  expect book.tale() == Tale(:drowned) and book.bests.size == 0
  book.start_over()
  book.ring = :engagement
  expect book.tale().ended == [:tea] and book.tale_before_last_move().ended.is_empty()
}

test "a move that the rules forbid is skipped, even if it's been saved" {
  tale =
    replay(:engagement, [:give_up(:swim), :attempt(:off_pier), :give_up(:fish), :give_up(:fish)])
  expect tale.ended == [:fish]
}

type ShortGame = List<Move> where it.size <= 8

test "any game reads back as it was saved" (ring: Ring, moves: ShortGame) {
  var book = Book { ring }
  for move in moves { book.play(move) }
  expect json.decode<Book>(json.encode(book)).tale() == replay(ring, moves)
}

test "a saved move that leaves the ring with someone who's away is skipped, and takes no time" {
  ways: List<Riddance> = [:to_sailor, :off_pier, :to_vicar, :to_child]
  tale = replay(:eternity, ways.map(way => Move.attempt(way)))
  expect tale.returns.map(past => (past.riddance, past.date?.season))
    == [(:off_pier, :spring), (:to_child, :summer)]
  expect tale.date() == Date { season: :autumn, year: 1 }
}
