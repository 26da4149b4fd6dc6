# Reviews

## 2027-01-09, at 5f5aebe

I drove the built page in Chromium with real clicks, and found two bugs. Neither breaks a rule of
SPEC.md.

**What I tried.** Random play for 80 days of the game, at 1280 by 800 and 390 by 844, with reloads,
checked against a separate model. It had about 150 presses of a pair's button and 1,800 of the
notebook's verdicts. No verdict, result, strain or set of sisters was wrong, and the button always
took the dish that the plan named and lost nothing. I also tried two windows, double clicks, odd and
long names, blocked storage, saves that were cut short, edited or put back, and gardens of up to 250
strains, 1,200 spores or 2,000 results.

### Bugs

**1. With two windows on the bench, a click is sometimes undone without a word.**

- *Input.* Open the page in two windows that both show, with both on the Bench at Fast. Sow Barn 1 in
  dish 1, and keep it damp so that the clock runs. In one window, pick Barn 2 and press "Sow in dish
  2" and "Clear dish 2" by turns, a few hundred times at uneven intervals.
- *The right answer.* Each press either stays done, or gets "Another tab has played on, so that
  wasn't done". README.md says that tabs share one garden, and that a tab says when a click wasn't
  carried out.
- *What it did.* In two runs, 15 of 1,500 presses and 8 of 1,000 were lost with no message in that
  window. In the second run I logged the saves: each lost press was saved, and a moment later the
  saved garden was without it. One other press did get the message. With one window, none of 1,000
  was lost. Nor did I lose any in 400 slower presses, or in 1,800 renamings from a window on the
  Album, so it takes many tries to see.

**2. Two strains can have names that differ only by a character that doesn't show.** This is small,
since the name has to be pasted in.

- *Input.* Rename Hedge to "Barn" followed by U+2800, the blank that people paste to make an empty
  name. Or rename it to U+2800 alone, or rename Stable to U+202E followed by "nraB".
- *The right answer.* "There's already a strain called Barn", or "A strain needs a name". README.md
  rules out names that differ only in spacing or in characters that don't show.
- *What it did.* It took all three, and the tray had three sets headed "Barn". The last also turned
  the words after it round: its ink read "llauqS aipeS", and a pair read "Barn 1 × 2 Barn".

### For the owner to decide

- **A double click on a pair's button clears two dishes.** With three finished dishes at 1280 by 800,
  it sowed the same pair in dishes 1 and 2. Each press follows the ticket, and only finished dishes
  go, but the player meant one.
- **A reason in a very full notebook freezes the page.** In gardens of random pairings, choosing a
  name took up to 0.7 s with 400 spores and 300 results, 1.8 s with 600 and 500, and 26 s with 1,200
  and 1,000.
- **The notebook can rule out a pair whose meeting was covered.** At 390 by 335, Barn 1 and Stable 1
  mingled under a toast, and the result was written. A second window on the bench also sees every
  meeting that the first has off its screen. README.md gives this limit.
- **A result that the player has read can be lost.** At 1280 by 500, scroll until only the captions
  and buttons show, and let Barn 1 and Stable 1 mingle. The caption says "Those that met only
  touched", but Clear drops the meeting without asking, and the plan goes on offering that pair.
  README.md gives this too.
- **Two colonies can share a short border and never meet.** Sow four at once, at (5, 45), (-73, -60),
  (71, -56) and (67, -7), in a dish of radius 100. The second and fourth share a border 8 long, but
  get no result and no cap, even if they match. By my model that happens in 0.4% of dishes with four
  spores in random places. It's hard to see, and the pair can be sown again.
- **"No room for a partner" can come a little early.** A lone spore 29 from the middle has that
  caption after 18 damp hours, so a pair's button may clear it, but a click at the far rim still
  sows a partner.
