# The Ring Comes Back

A comic puzzle about losing a ring in a seaside town. Throw it, sell it, bury it or give it away. Fate spends a few coins of coincidence on the cheapest chain of gulls, fish, cooks and neighbors that brings it home, and tells you how in a comic strip.

After a return, you may end any habit that fate has used. That costs hearts, and some habits are replaced by others that fate can use too. You win when fate can't afford a way back, and are then shown all that you gave up. There are four rings, against which fate has 7, 9, 12 and 13 coins for each return. They can be lost for 5, 10, 17 and 12 hearts. Your tales are saved in the browser.

    stet run --watch    # serves it at http://127.0.0.1:8080
    stet test           # runs the tests, a few of them in Chromium
    stet prove          # proves the claims
    stet release        # writes the site to site/dist

It's HTML and SVG, written in Stet, and needs Node 22.15 or later to build. Stet's pages are experimental, and this one has only been tried in Chromium.

## Repeats

A repeat is a return by the same way and the same chain as the tale's previous attempt, with no habit ended between the two. It counts as a return like any other. Its whole strip is there at once, as after skipping, and its heading and diary entry name the latest earlier attempt that wasn't a repeat. Any other attempt is told a panel at a time.

- **With the first three rings,** the same way with no habit ended is always a repeat.
- **With the eternity ring, it's only a repeat if fate would choose that chain again in the new season.** Always bringing the ring back as it came last time could hand it to someone who's away, pass over a cheaper chain or the winner of a tie, deny you a win, and retell saved tales, so those rules come first. Such an attempt is a new story: it's told a panel at a time, its route is in the diary, and later repeats name it. The fourth throw off the pier is one, since the mackerel has gone south.
- **The second click of a double click does nothing on a choice.**

## The eternity ring

Only the fourth tale has seasons. It begins in the spring of year 1, and so does starting over. An attempt happens wholly in one season, and each return moves the tale on to the next. Nothing else does. Each season takes three holders out of the story:

| Season | Away |
|-|-|
| Spring | the crab, the magpie, Sailor Ivo |
| Summer | Mother, the vicar, your chimney |
| Autumn | little Tam, Biscuit, the hen |
| Winter | the mackerel, the beach, the vegetable plots |

- **A handover to or from one of them is asleep.** Fate, the coins on the choices and the plan that fate couldn't afford all do without it. On the map it keeps its thread and its cost, unless its habit has ended, which makes it a cross in every season.
- **You can't leave the ring with one of them.** Such a move in a save is skipped, and takes no time. A habit that a return has used can be ended in any season.
- **Each time winter turns to spring, you lose a heart,** which counts in the score and the best.
- **The page stays in an attempt's season** until the telling ends or is skipped.
- **An outdoor panel has the map's sky, land and sea for its own attempt's season,** wherever it's read. So does the plan that fate couldn't afford. Captions, figures, buildings, and indoor and underwater panels are the same all year.
- **"Again" is offered once you've broken a link,** as with the other rings, and not for one that's only asleep.
- **Your chimney is only named on the map while it's away,** above its sign, since markers have the room below it.

## Following a story

Each panel comes wholly into view as it's told, or its top if it's taller than the screen. The page stays still if the panel is in view already.

- **If you scroll by hand, the page is yours until that telling ends.** It then comes to rest on "Break a link?" or the ending, as it does otherwise.
- **"Skip ahead" stays on the screen.** On a large one it's in the strip's header, or at the edge nearest to that. On a small one it's in a bottom corner, and changes corners if it would cover the panel that's being told.

## Saving

Every move that the page shows is saved, or else you've been told that it isn't. No tab overwrites moves that another has saved.

- **Every save that fails leaves a warning on the screen,** even if the last one was dismissed. It goes when a save works, or when this tab gives way to another's save. Its "Retry" saves without making a move, as you'd need to after a win.
- **You can play on meanwhile.** If no other tab has saved, the next save that works keeps the unsaved moves too, even if you made room by clearing the browser's storage.
- **If another tab saves first, what's saved wins.** This tab shows the saved tales as soon as it hears, and by your next press at the latest, and then saves as usual. It says that its unsaved moves were dropped, and that stays up until it's dismissed. Starting over counts as a move here, and turning to a ring doesn't.

## Known limits

- **A damaged save is set aside whole.** One move that can't be read gives a fresh book and a warning, in place of all four tales and their bests. If you play on or turn to another ring, the old text is kept in the browser's storage as `book.unread`.
- **A saved best from par to 35 is trusted,** and for the eternity ring any from 12 up. A player who edits one cheats only themselves.
- **A browser that's killed can lose its last minute of moves.** Saves are in its ordinary local storage.
- **Two tabs that save at the same instant can lose one of the two moves,** since a browser has no lock on that storage.
- **A page from before the eternity ring can't read a save that mentions it.** So a tab that's been open since then takes the save for a damaged one, until it's reloaded.
- **A very long tale is slow,** since each move replays all of it.

## The rules, and what's proved

These are proved for every tale, however long, within the limits under "Where the proofs stop". A book is what's saved: each ring's moves, and its best score. The claims are in fate.stet, seasons.stet, tale.stet, book.stet, telling.stet, game.stet and town_map.stet.

- **Fate takes the cheapest chain.** No chain of open handovers costs less than the one that brings the ring back. A handover is open if it isn't asleep, and needs no habit or one that you have.
- **A handover sleeps just when its giver or its taker is away,** for every handover in every season. The map goes by the same rule, though drawing its markers is only tested.
- **A tie goes to the longer story.** If two chains are equally long too, the table in handovers.stet decides. Of the handovers that they don't share, the lowest in the table rules its chain out. So from the vicar, the ring reaches Mother by Mrs. Pruitt and not by the stall, since `stall_to_mother` is the lowest of those four rows.
- **You win just when no chain fits the allowance.** One that costs exactly the allowance fits.
- **The ring has one holder or resting place at each step.** A return starts where you left the ring, each handover takes it from where the last one put it, and the last gives it to you. Partway through the telling, it's with whoever hands it on next.
- **A holder who's away never has the ring,** at any step of a return or a win in that season. Until you win, you can choose any way whose holder isn't away.
- **The season moves on once for each return, and by no other move.** The eternity ring's tale starts, and starts over, in the spring of year 1, and the other tales never have a date. The story that's being told has its own attempt's date.
- **A return is a repeat just when it has the way and the chain of the one before, with no habit ended between.** It names the latest earlier attempt that wasn't a repeat, which had that same way and chain. With the first three rings, the same way with no habit ended is always a repeat, and never a win. Every other rule here holds of repeats too, so each has its own number and takes a season.
- **A score is the hearts of the habits that were ended,** and one more for each time that winter has turned to spring.
- **You can end a habit just when you have it and a return has used it,** until you win.
- **Every return has a link that you can break.** When the ring comes back, its last handover needs a habit that you can then end.
- **An ended habit never appears in a later return.** No handover of a later return depends on it, and no run of moves brings it back, rewrites a return or undoes a win. Starting over begins a new tale, with all of your habits.
- **Every move counts.** A move goes in the book just when the rules allow it, and the tale that's read back follows all of its moves in order, skipping only forbidden ones. The same moves can only tell one tale. Playing or starting over leaves the other rings alone.
- **Turning to a ring changes no tale and no best.**
- **Only a winning move changes a best,** to the lower of its score and the earlier best. A saved best that's below the ring's par of 5, 10, 17 or 12 counts as none. That a real best always counts, so that a worse win can't replace it, is only tested.
- **The coin on a choice** is the cost of the cheapest open chain that's made of handovers from your returns. There's no coin if there's no such chain.

One claim, in app.stet, is about the page: **starting over waits until you've said yes to a question.** That it's the right question, and the right tale, is only tested.

### Where the proofs stop

- They assume that replaying a tale finishes: fate's search ends, and no check fails at run time. `stet prove` lists that as an assumption about `Book.tale`.
- They take the tables as given: the costs, the allowances, the pars, which habit a handover needs, which habit replaces which, and who's away when.
- They cover the book and the tales that are worked out from it. They don't cover saving it in the browser, passing on your clicks, pacing the telling, or anything that's drawn.
- **So it isn't proved that your tales and bests are kept.** No claim stops a control from saving an empty book over yours, without asking. That the choices, the tabs and "Next" don't do so is only tested.

## What's only tested

- That the search ends, and that giving up what fate uses wins with every ring and riddance.
- Adding up the habits' hearts. That 5, 10, 17 and 12 can be reached in play, and can't be beaten. That a saved best above 35, which is all the hearts that habits have, counts as none, except for the eternity ring.
- That winning shows everything you sacrificed. One test ends all sixteen habits, and reads back each one's title, emblem, hearts and farewell.
- That a repeat is there at once, and any other attempt is told a panel at a time. That a double click makes one attempt. What the heading and the diary say of a repeat, and that it counts in "Used in 3 returns".
- That each panel comes into view as it's told, clear of "Skip ahead", on some fifteen sizes of screen. That scrolling by hand stops this, and that it doesn't change where the page comes to rest.
- That outdoor panels have the colors of their own attempt's season, and that the others keep theirs.
- That the page stays in an attempt's season while it's told, and what it shows of the seasons: the almanac, the reasons on the choices, the dates, the weather, the signs, the sleeping markers and the lost years.
- That the four tabs and the almanac fit without sideways scrolling, at widths from 320 to 1280.
- That coins are whole, inside their panel or the page, and that nothing scrolls sideways, from 320 wide up and with type from 16 to 24 px. A test can't set the browser's type, so a narrower window stands in for a larger size.
- That no caption or speech bubble speaks of a habit that its handover doesn't need. The tests look for a list of words for each habit, and for any new "you" or "your" in a panel of sheer chance. A paraphrase could get past both, so a checksum also fails at any rewording, until someone has read it.
- Saving, including a damaged save. Random presses in two tabs, with storage that fills and saves that go unheard, are compared with a model of the rules under "Saving".
- That a move or a fresh start only changes the tale that you were shown. If another tab has played on in it, or turned to another ring, yours is refused, and the page says so and catches up.
- That no marker on the map covers a name, a holder's figure or another marker's cost, or is hidden by the ring at rest. Each marker has one place in every tale, so the tests try all 77, against the names and figures as Chromium draws them with motion reduced, and against the signs of those who are away in each season. The names have room for a wider font than the one that's tested. Markers may cover scenery, and threads may cross anything.
- That the zoom buttons cover no figure, name, marker or resting ring while the whole town is in view, at sixteen widths from 320 up. They're below a small map, and in the corner of a large one.
- All else that the page shows and does: the strip, the map, the totals, the diary, and the mark on a coin that's too dear for the open ring.

## What's checked at run time

An index, a sum or a `require` that the compiler hasn't proved safe is checked as it runs.

## The code

It's all in site/src.

| Files | What they have |
|-|-|
| town, habits, handovers, seasons | The town and its calendar, as tables |
| fate, tale, par, book | The search, the rules, the best scores and what's saved |
| saving | Keeping the book in the browser, and giving way to other tabs |
| telling, game, following | The story so far, and the page's state, pacing and scrolling |
| script, staging, art/ | The words and the drawings |
| app and the rest | The views, with their style sheets beside them |

A save holds only the player's moves, so a change to the town's costs, the order of its handovers or who's away retells saved tales. retelling.tests fails at such a change, so that it's only made on purpose.

The markers are placed when the page is built, in map_layout.stet, which has the room that each figure and name takes. If a drawing outgrows that and meets a marker, map_layout.tests fails.

The page uses Stet's look, tabs, dialog, toasts, icons and zoomable. It leaves out tooltips, which covered the neighboring choices, and has a line of legend there instead. The almanac is four cards and not a data_table, since it has nothing to sort, filter or select, and has to fit in one band above the map.
