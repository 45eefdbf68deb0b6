# Reviews

## 2027-01-08, at 6ad6141

**No bug found.** I played the released site in Chromium, and tried:

- **The rules.** Some 1,750 random steps over all four rings, with 31 wins and 325 repeats, among reloads, turns and fresh starts. After each one, the page agreed with a separate model that tries every chain and follows README.md: on the diary, the strip, its pacing and its skies, the coins, the hearts, the bests and the ending.
- **Doing it twice.** Double clicks and double taps on a repeat at eight window sizes, also where the page scrolls another choice or a vow under the pointer. A triple click, a held Enter, and double clicks on "Throw it again", "Skip ahead" and "Yes, start over". Each made one move at most. Taps over 0.4 s apart are two taps to the browser, and make two attempts.
- **Interruptions.** Reloading during a win, starting over during a telling, and starting over in a second tab.
- **Saves.** One cut short and then put back, one with a skipped move, odd bests, and full storage, which warns and catches up once there's room.
- **Size.** A move takes 0.2 s after 100 returns, 0.7 s after 1,000 and 2.3 s after 5,000.

### For the owner to decide

README.md names each of these, so I haven't counted them as bugs.

1. **On the eternity ring, the same way twice running isn't always a repeat.** TICKET.md says that it is, for all four rings, and by the same chain. But that can break SPEC.md's "cheapest available chain", and the program follows SPEC.md. Is that what you want?
   - Throw it off the pier four times. The fourth, in winter, comes back by the crab and isn't a repeat. The ticket would give it to the mackerel, who's away. The fifth is back by the mackerel, and isn't a repeat either.
   - Bury it in the churchyard twice. It comes back by Biscuit for 6, and then by the magpie for 5. The ticket would charge 6 again.
2. **A killed browser loses moves without a word.** I threw the ring, gave up fish, threw it again, and killed Chromium 10 s later. When it reopened, the vow and the second throw were gone. Should saves survive that?
3. **One damaged spot costs all four tales and their bests.** With the last nine characters cut off a save, the page warned, and just turning to another ring then replaced the book. The old text was kept as `book.unread`, but the page has no way to bring it back. Should it rescue the tales that it can read?

The other known limits did no harm. A forged best is shown as it's written. A tab from before the eternity ring called the new save unreadable, but the save was still whole after I pressed a choice there.

### What the proofs would let through

I made these three slips in a scratch copy, and `stet prove` passed with all of them. None is in the program.

- A handover is asleep in winter though nobody in it is away, so fate passes over the cheapest chain. A test caught it.
- No saved best is believed, so a worse win replaces a better one. Tests caught it.
- Turning to a ring first saves an empty book, which erases every tale with no question asked.
