# The Ring Comes Back

A comic puzzle about losing a ring in a seaside town. Throw it, sell it, bury it or give it away. Fate spends a few coins of coincidence on the cheapest chain of gulls, fish, cooks and neighbors that brings it home, and tells you how in a comic strip.

After a return, you may end any habit that fate has used. That costs hearts, and some habits are replaced by others that fate can use too. You win when fate can't afford a way back, and are then shown all that you gave up. There are three rings, against which fate has 7, 9 and 12 coins for each return. They can be lost for 5, 10 and 17 hearts. Your tales are saved in the browser.

    stet run --watch    # serves it at http://127.0.0.1:8080
    stet test           # runs the tests, a few of them in Chromium
    stet prove          # proves the claims
    stet release        # writes the site to site/dist

It's HTML and SVG, written in Stet, and needs Node 22.15 or later to build. Stet's pages are experimental, and this one has only been tried in Chromium.

## The rules, and what's proved

These are proved for every attempt, in fate.stet, tale.stet and book.stet.

- **Fate takes the cheapest chain.** No chain of open handovers costs less than the one that brings the ring back. A handover is open if it needs no habit, or needs one that you have.
- **You win just when no chain fits the allowance.** One that costs exactly the allowance fits.
- **The ring has one holder or resting place at each step.** A return starts where you left the ring, each handover takes it from where the last one put it, and the last gives it to you.
- **An ended habit never appears in a later return.** No handover of a later return depends on it, and no move brings it back. Starting over begins a new tale, with all of your habits.

The proofs are about calls that return, and take the town's tables as given.

## What's only tested

- That the search ends, that a tie goes to the longer story, and that every tale can be won.
- That 5, 10 and 17 hearts can be reached in play, and can't be beaten.
- That you can only end a habit once a return has used it.
- That the captions agree with the tables about which habit is involved. The test looks for a telltale word for each.
- Saving, including a damaged save, full storage and two tabs.
- All that the page shows and does: the strip, the map, the totals, the diary and the ending.

## The code

It's all in site/src.

| Files | What they have |
|-|-|
| town, habits, handovers | The town, as tables |
| fate, tale, par, book | The search, the rules, the best scores and what's saved |
| game | The page's state, and the pacing of a story |
| script, staging, art/ | The words and the drawings |
| app and the rest | The views, with their style sheets beside them |

A save holds only the player's moves, so a change to the town's costs retells any saved tale by the new ones.

The page uses Stet's look, tabs, dialog, toasts and zoomable. It leaves out tooltips, which covered the neighboring choices, and has a line of legend there instead.
