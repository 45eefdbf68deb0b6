# The Ring Comes Back

This is a comic puzzle about losing a ring in a seaside town. You throw it, sell it, bury it or give it away. Fate then spends a few coins of coincidence on the cheapest chain of gulls, fish, cooks and neighbors that brings it home, and tells you how in a comic strip. Each return shows you a habit of yours that fate relied on, and you can give that habit up. You win when fate can't afford a way back, and are then shown all that it cost you.

## Running it

The game is a web page made of HTML and SVG, and is written in Stet. It needs Node 22.15 or later to build. Stet's pages are experimental, and this one has only been tried in Chromium.

    stet run --watch    # serves it at http://127.0.0.1:8080
    stet test           # runs the tests, some of them in Chromium
    stet prove          # proves the claims
    stet release        # writes the site to site/dist

## A first game

The page opens on Gerald's ring, against which fate has 7 coins for each return. You can watch each story, or press "Skip ahead".

1. Under "Throw it", press "off the pier". The ring goes from the seabed to the mackerel, to Skipper Nan, to Mr. Pike and into your Friday supper, for 7 coins.
2. Press "Give up fish", and then "Throw it again". It comes back by the beach and the crab, who meets you on your morning swim, for 7 coins.
3. Press "Give up swimming", and then "Throw it again". You've taken up cliff walks instead, so it comes back by the beach and Biscuit the terrier, for 6 coins.
4. Press "Give up walking", and then "Throw it again". The cheapest way back now costs 8 coins, which fate can't afford.

The page says "The ring does not come back", and "You gave up 5 hearts. It can't be done for less."

## The rules

### Rings and tales

There are four rings, and each has a tale of its own. Fate has a fixed allowance for each return, and par is the lowest score that can win.

| Ring | Allowance | Par |
|-|-|-|
| Gerald's ring | 7 coins | 5 hearts |
| Aunt Maud's ring | 9 coins | 10 hearts |
| The drowned king's ring | 12 coins | 17 hearts |
| The eternity ring | 13 coins | 12 hearts |

A move is either an attempt to get rid of the ring, or a vow that ends a habit. Every move that the rules allow goes in the book, which holds each ring's moves and its best score. The tale follows those moves in order, so the same moves always tell the same tale. If a save holds a move that the rules forbid, that move is skipped.

No move rewrites a return or undoes a win. Starting over asks you first, and then begins a new tale with all of your habits. Playing or starting over leaves the other rings alone, and turning to a ring changes no tale and no best.

### How fate brings it back

An attempt leaves the ring with a holder, which is a person, an animal or a place. Fate moves it from one holder to the next by handovers, each of which costs some coins. A handover is open if it isn't asleep for the season, and needs either no habit or one that you have.

- **Fate takes the cheapest chain of open handovers** that brings the ring back to you.
- **A tie goes to the longer story.** If two chains are equally long too, the table in handovers.stet decides. Of the handovers that they don't share, the lowest in the table rules its chain out. So from the vicar, the ring reaches Mother by Mrs. Pruitt and not by the stall, since `stall_to_mother` is the lowest of those four rows.
- **The ring has one holder at each step.** A return starts where you left the ring, each handover takes it from where the last one put it, and the last gives it to you. Partway through the telling, it's with whoever hands it on next.
- **The coin on a choice shows what you know.** It's the cost of the cheapest open chain that's made of handovers from your returns, and it's marked if that's too dear for fate. There's no coin if there's no such chain.

### Habits

- **You can end a habit just when you have it and a return has used it,** until you win.
- **Every return has a link that you can break,** since its last handover needs a habit that you can then end. Once you've broken a link, the strip offers to try the same way again, if that way can still be chosen.
- **An ended habit never appears in a later return.** No handover of a later return depends on it, and no run of moves brings it back.
- **Some habits are replaced by others that fate can use too.** Fish gives way to eggs, swimming to walks, the cat to feeding the birds, and quiz night to nights by the fire.

### Winning and scores

- **You win just when no chain fits the allowance.** One that costs exactly the allowance fits. The ending shows everything that you gave up, and the plan that fate couldn't afford if there was one.
- **Your score is the hearts that you've lost.** Each habit that you end costs from 1 to 5, and the eternity ring takes more as the years go by.
- **Only a winning move changes a ring's best,** to the lower of its score and the earlier best.
- **A saved best that no win could have scored counts as none.** That's one below par, or one above 35, which is all the hearts that habits have. The eternity ring has no upper limit.

### The seasons

Only the eternity ring's tale has seasons and dates. It begins in the spring of year 1, and so does starting over. An attempt happens wholly in one season, and each return moves the tale on to the next. Nothing else does. Each time winter turns to spring you lose a heart, which counts in the score and the best.

Each season takes three holders out of the story, and a holder who's away never has the ring.

| Season | Away |
|-|-|
| Spring | the crab, the magpie, Sailor Ivo |
| Summer | Mother, the vicar, your chimney |
| Autumn | little Tam, Biscuit, the hen |
| Winter | the mackerel, the beach, the vegetable plots |

- **You can't leave the ring with one of them.** Such a move in a save is skipped, and takes no time. Until you win, you can choose any other way. A habit that a return has used can be ended in any season.
- **A handover is asleep just when its giver or its taker is away.** Fate, the coins on the choices and the plan that fate couldn't afford all do without it. It doesn't count as a link that you've broken, so it brings no offer to try again.
- **On the map, a sleeping handover keeps its thread and its cost.** If its habit has ended, its marker is a cross in every season.
- **Your chimney is only named on the map while it's away.** Its name is above its sign, since markers have the room below it.
- **A story has the date of its own attempt,** and the page stays in that season until the telling ends or is skipped.
- **An outdoor panel has the map's sky, land and sea for its own attempt's season,** wherever it's read. So does the plan that fate couldn't afford. Captions, figures, buildings, and indoor and underwater panels are the same all year.

### Repeats

A return is a repeat just when it has the same way and the same chain as the tale's previous attempt, with no habit ended between the two. It counts as a return like any other, so it has its own number and takes a season. Its whole strip is there at once, as after skipping. Its heading and its diary entry name the latest earlier attempt that wasn't a repeat.

With the first three rings, the same way with no habit ended is always a repeat, and never a win. With the eternity ring, fate chooses afresh in each season, so the same way may win or come back by another chain. That's a new story, whose route is in the diary and which later repeats name. The fourth throw off the pier is one, since the mackerel has gone south.

The second click of a double click does nothing on a choice or a vow.

### Following a story

Any attempt that isn't a repeat is told a panel at a time. Each panel comes wholly into view as it's told, or its top does if it's taller than the screen. The page stays still if the panel is in view already. When the telling ends, the page comes to rest on "Break a link?" or on the ending.

- **If you scroll by hand, the page is yours until that telling ends.** It then comes to rest as usual.
- **"Skip ahead" stays on the screen.** On a large one it's in the strip's header, or at the edge nearest to that. On a small one it's in a bottom corner, and changes corners if it would cover the panel that's being told.

### Saving

The book is saved in the browser. Every move that the page shows is saved, or else you've been told that it isn't. No tab overwrites moves that another has saved.

- **Every save that fails leaves a warning on the screen,** even if the last one was dismissed. It goes when a save works, or when this tab gives way to another's save. Its "Retry" saves without making a move, as you'd need to after a win.
- **You can play on meanwhile.** If no other tab has saved, the next save that works keeps the unsaved moves too, even if you made room by clearing the browser's storage.
- **If another tab saves first, what's saved wins.** This tab shows the saved tales as soon as it hears, and by your next press at the latest, and then saves as usual. If it had unsaved moves, it says that they were dropped, and that stays up until it's dismissed. Starting over counts as a move here, and turning to a ring doesn't.
- **A move or a fresh start only changes the tale that you were shown.** If another tab has played on in it, or turned to another ring, yours is refused, and the page says so and catches up.

## Known limits

- **A damaged save is set aside whole.** One move that can't be read gives a fresh book and a warning, in place of all four tales and their bests. If you play on or turn to another ring, the old text is kept in the browser's storage as `book.unread`.
- **A saved best is trusted if a win could have scored it.** That's any from par to 35, and for the eternity ring any from 12 up. A player who edits one cheats only themselves.
- **A browser that's killed can lose its last minute of moves,** since saves are in its ordinary local storage.
- **Two tabs that save at the same instant can lose one of the two moves,** since a browser has no lock on that storage.
- **A page from before the eternity ring can't read a save that mentions it.** So a tab that's been open since then takes the save for a damaged one, until it's reloaded.
- **A very long tale is slow,** since each move replays all of it.

## What's proved

These rules are proved for every tale, however long. The claims are in fate.stet, habits.stet, seasons.stet, tale.stet, book.stet, telling.stet, game.stet, town_map.stet and app.stet.

- **Rings and tales.** It's proved that a move goes in the book just when it's allowed, that the moves tell one tale whose past stands, and that playing, starting over and turning to a ring change only what they should. It's also proved that starting over waits until you've said yes to a question. That it's the right question, and the right tale, is only tested.
- **How fate brings it back.** Which handovers are open, the cheapest chain, both rules for a tie, the ring's holder at each step and the cost on a choice's coin are proved.
- **Habits.** It's proved when you have a habit and when you can end it, that every return has a link to break, and that an ended habit never returns.
- **Winning and scores.** It's proved when you win, that a score is the habits' hearts and one for each year, how a best changes, and that a saved best below par counts as none.
- **The seasons.** The calendar and each story's date are proved, and so is which ways you can choose, which handovers sleep, and that nobody who's away has the ring. So is whether the map takes a handover to be open, asleep or broken, though drawing it is only tested.
- **Repeats.** It's proved which returns are repeats, that the attempt which each one names had the same way and chain, and that with the first three rings the same way with no habit ended is always one. All the other proofs cover repeats too.

### Where the proofs stop

- They assume that replaying a tale finishes, which means that fate's search ends and no check fails at run time. `stet prove` lists that as an assumption about `Book.tale`. An index, a sum or a `require` that the compiler hasn't proved safe is checked as it runs.
- They take the tables as given. Those have the costs, the allowances, the pars, which habit a handover needs, which habit replaces which, and who's away when.
- They cover the book and the tales that are worked out from it. They don't cover saving it in the browser, passing on your clicks, pacing the telling, or anything that's drawn.
- **So it isn't proved that your tales and bests are kept.** No claim stops a control from saving an empty book over yours, without asking. That the choices, the tabs and "Next" don't do so is only tested.

## What's only tested

- **The search.** Tests check that it ends, and that giving up what fate uses wins with every ring and every way.
- **Scores.** Tests add up the habits' hearts, and check that each par can be reached in play and can't be beaten. They check the upper limit on a saved best, and that a real best always counts, so that a worse win can't replace it.
- **The ending.** One test ends all sixteen habits, and reads back each one's title, emblem, hearts and farewell.
- **The seasons on the page.** Tests read back the season during a telling, the almanac, the reasons on the choices, the dates, the weather, the signs, the sleeping markers, the lost years and the panels' colors.
- **Repeats on the page.** Tests check that a repeat is there at once and any other attempt isn't, and that a double click makes one attempt. They read what the heading and the diary say of a repeat, and that it counts in "Used in 3 returns".
- **Following a story.** Its rules are tested on some fifteen sizes of screen. Tests also check that following doesn't change where the page comes to rest.
- **Saving.** Its rules are tested, and so are damaged saves. Random presses in two tabs, with storage that fills and saves that go unheard, are compared with a model of those rules.
- **The words.** No caption or speech bubble may speak of a habit that its handover doesn't need. The tests look for a list of words for each habit, and for any new "you" or "your" in a panel of sheer chance. A paraphrase could get past both, so a checksum also fails at any rewording, until someone has read it.
- **Small screens.** The four tabs and the almanac fit without sideways scrolling, at widths from 320 to 1280. Coins are whole and inside their panel or the page, and nothing scrolls sideways, from 320 wide up and with type from 16 to 24 px. A test can't set the browser's type, so a narrower window stands in for a larger size.
- **The map's markers.** No marker covers a name, a holder's figure or another marker's cost, or is hidden by the ring at rest. Each marker has one place in every tale, so the tests try all 77. They use the names and figures as Chromium draws them with motion reduced, and the signs of those who are away in each season. The names have room for a wider font than the one that's tested. Markers may cover scenery, and threads may cross anything.
- **The zoom buttons.** They cover no figure, name, marker or resting ring while the whole town is in view, at sixteen widths from 320 up. They're below a small map, and in the corner of a large one.
- **Everything else that the page shows and does** is only tested too. That includes the strip, the map, the totals, the diary, the offer to try again, the mark on a coin that's too dear, and the first game above.

## The code

It's all in site/src. If a module has tests or a style sheet, they're beside it under the same name.

| Files | What they have |
|-|-|
| town, habits, handovers, seasons | The town and its calendar, as tables |
| fate, tale, par, book | The search, the rules, the lowest scores and what's saved |
| saving | Keeping the book in the browser, and giving way to other tabs |
| telling | The story of an attempt, as far as it has been told |
| game | The page's state, what the player can do, and how a telling starts and ends |
| following | Scrolling after a telling, and moving "Skip ahead" aside |
| map_layout, town_map | Where the holders, threads and markers go, and the drawing of them |
| app, masthead, choices, almanac, prologue, life, diary | The page and its sections |
| strip, panels, lesson, ending, tokens | The comic strip, its last panels, and the coins and hearts |
| script, staging, art/ | The words and the drawings |
| saving.tests, other_tabs.tests, damaged_saves.tests | Tests of saves that fail, of another tab's saves, and of saves that can't be read |
| repeats.tests, retelling.tests | Tests of repeats on the page, and that saved tales are told as they were |
| helpers/ | What the tests share: runs of moves, playing, watching a telling, saves, and measuring the screen and the map |

A save holds only the player's moves and bests, so a change to the town's costs, the order of its handovers or who's away retells saved tales. retelling.tests fails at such a change, so that it's only made on purpose.

The markers are placed when the page is built, in map_layout.stet, which has the room that each figure and name takes. If a drawing outgrows that and meets a marker, map_layout.tests fails.

The page uses Stet's look, tabs, dialog, toasts, icons and zoomable. It leaves out tooltips, which covered the neighboring choices, and has a line of legend there instead. The almanac is four cards and not a data_table, since it has nothing to sort, filter or select, and has to fit in one band above the map.
