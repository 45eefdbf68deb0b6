# Reviews

## 2027-01-08, at 6ad6141

**No bug found.** I played the released site in Chromium, and tried:

- **The rules.** Some 1,750 random steps over all four rings, with 31 wins and 325 repeats, among reloads, turns and fresh starts. After each one, the page agreed with a separate model that tries every chain and follows README.md: on the diary, the strip, its pacing and its skies, the coins, the hearts, the bests and the ending.
- **Doing it twice.** Double clicks and double taps on a repeat at eight window sizes, also where the page scrolls another choice or a vow under the pointer. A triple click, a held Enter, and double clicks on "Throw it again", "Skip ahead" and "Yes, start over". Each made one move at most. Taps over 0.4 s apart are two taps to the browser, and make two attempts.
- **Interruptions.** Reloading during a win, starting over during a telling, and starting over in a second tab.
- **Saves.** One cut short and then put back, one with a skipped move, odd bests, and full storage, which warns and catches up once there's room.
- **Size.** A move takes 0.2 s after 100 returns, 0.7 s after 1,000 and 2.3 s after 5,000.

### For the owner to decide

README.md names each of these, so I haven't counted them as bugs.

1. **On the eternity ring, the same way twice running isn't always a repeat.** TICKET.md says that it is, for all four rings, and by the same chain. But that can break SPEC.md's "cheapest available chain", and the program follows SPEC.md. Is that what you want?
   - Throw it off the pier four times. The fourth, in winter, comes back by the crab and isn't a repeat. The ticket would give it to the mackerel, who's away. The fifth is back by the mackerel, and isn't a repeat either.
   - Bury it in the churchyard twice. It comes back by Biscuit for 6, and then by the magpie for 5. The ticket would charge 6 again.
2. **A killed browser loses moves without a word.** I threw the ring, gave up fish, threw it again, and killed Chromium 10 s later. When it reopened, the vow and the second throw were gone. Should saves survive that?
3. **One damaged spot costs all four tales and their bests.** With the last nine characters cut off a save, the page warned, and just turning to another ring then replaced the book. The old text was kept as `book.unread`, but the page has no way to bring it back. Should it rescue the tales that it can read?

The other known limits did no harm. A forged best is shown as it's written. A tab from before the eternity ring called the new save unreadable, but the save was still whole after I pressed a choice there.

### What the proofs would let through

I made these three slips in a scratch copy, and `stet prove` passed with all of them. None is in the program.

- A handover is asleep in winter though nobody in it is away, so fate passes over the cheapest chain. A test caught it.
- No saved best is believed, so a worse win replaces a better one. Tests caught it.
- Turning to a ring first saves an empty book, which erases every tale with no question asked.

## 2027-01-08, at 684380a

**One bug found,** where full storage meets a second tab. I played the released site in Chromium, and looked where the last review didn't:

- **Saves.** Full storage with two tabs, storage that's blocked or cleared, a save that's damaged twice, a frozen tab, the Back button, and turning to a ring in a tab from before the eternity ring. Only the first went wrong.
- **The pars.** A separate search of all 20,736 lives, with every way and season, finds no win below 5, 10, 17 or 12.
- **Every panel.** I read all 89, from 17 won games, and measured them at five widths. The plan that fate couldn't afford had the cost and length that my search gave, up to the longest, of 12 handovers.
- **Other ways to play.** The keyboard, with Enter or Space held on a vow. Dark mode, high contrast, large type, and phones held both ways.
- **Pressing the other controls twice,** at nine sizes: the vows, "Next", "Try another way", "Start over", "Tell it again" and a diary entry. A second tap 0.45 s later did nothing. At 0.6 s it presses whatever has moved under the finger, which can be another vow.

### Bug: after one failed save, a move in another tab stops this tab from saving, though there's room again

It's rare, since the browser has to refuse a save first. Begin with nothing saved, on Gerald's ring.

1. In tab A, throw it off the pier.
2. Fill the site's local storage, and give up fish. The page rightly says "Your changes couldn't be saved on this device." Dismiss that, and make room again.
3. Open tab B, and throw it at a gull. That's saved.
4. In tab A, throw it off the pier.
5. Go on in tab A: give up swimming, throw it off the pier, give up walking, and throw it off the pier. Reload.

**The right answer.** By step 4, tab A should have caught up with the gull, or else should refuse the throw, say so and catch up. README.md says: "If another tab has played on in it, or turned to another ring, yours is refused, and the page says so and catches up." The moves that it takes after that should be saved, as they are if step 3 is left out.

**What it did.** Tab A never showed the gull, and took the throw as its own attempt 2. It went on to a win and "best 5 ♥", with no message, and saved none of it. After the reload, the win and the best were gone, and the tale was the pier and the gull. Tab B's moves were never harmed. If the warning isn't dismissed it stays up, but the tab still neither saves nor catches up.

Steps 1 to 4 go the same way in a page test, with `set_storage_full`.

### For the owner to decide

1. **Should the warning come back when another save fails?** With one tab and storage that stays full, I dismissed it once, and then made five moves and won with no further word. A reload lost them all.
2. **Should a phone follow the strip as it's told?** At 390 by 664, throw it off the pier. The fifth panel, in which the ring comes home, appears wholly below the screen, and the page only scrolls once the telling is over. A return can have eight panels.

### Small things

- README.md and a comment in town_map.tests count 78 markers. There are 77.
- At 320 wide, two of the 20 coins in the gull's miracle run over the edge of their panel.
- With the browser's type set to 24 px, the eternity ring's page scrolls sideways at 320 and 390 wide.
