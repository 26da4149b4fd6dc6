# Reviews

## 2027-01-09, at 5f5aebe

I drove the built page in Chromium with real clicks, and found two bugs. Neither breaks a rule of
SPEC.md.

**What I tried.** Random play for 80 days of the game, at 1280 by 800 and 390 by 844, with reloads,
checked against a separate model. It had about 150 presses of a pair's button and 1,800 of the
notebook's verdicts. No verdict, result, strain or set of sisters was wrong, and the button always
took the dish that the plan named and lost nothing. I also tried two windows, double clicks, odd and
long names, blocked storage, saves that were cut short, edited or put back, and gardens of up to 250
strains, 1,200 spores or 2,000 results.

### Bugs

**1. With two windows on the bench, a click is sometimes undone without a word.**

- *Input.* Open the page in two windows that both show, with both on the Bench at Fast. Sow Barn 1 in
  dish 1, and keep it damp so that the clock runs. In one window, pick Barn 2 and press "Sow in dish
  2" and "Clear dish 2" by turns, a few hundred times at uneven intervals.
- *The right answer.* Each press either stays done, or gets "Another tab has played on, so that
  wasn't done". README.md says that tabs share one garden, and that a tab says when a click wasn't
  carried out.
- *What it did.* In two runs, 15 of 1,500 presses and 8 of 1,000 were lost with no message in that
  window. In the second run I logged the saves: each lost press was saved, and a moment later the
  saved garden was without it. One other press did get the message. With one window, none of 1,000
  was lost. Nor did I lose any in 400 slower presses, or in 1,800 renamings from a window on the
  Album, so it takes many tries to see.

**2. Two strains can have names that differ only by a character that doesn't show.** This is small,
since the name has to be pasted in.

- *Input.* Rename Hedge to "Barn" followed by U+2800, the blank that people paste to make an empty
  name. Or rename it to U+2800 alone, or rename Stable to U+202E followed by "nraB".
- *The right answer.* "There's already a strain called Barn", or "A strain needs a name". README.md
  rules out names that differ only in spacing or in characters that don't show.
- *What it did.* It took all three, and the tray had three sets headed "Barn". The last also turned
  the words after it round: its ink read "llauqS aipeS", and a pair read "Barn 1 × 2 Barn".

### For the owner to decide

- **A double click on a pair's button clears two dishes.** With three finished dishes at 1280 by 800,
  it sowed the same pair in dishes 1 and 2. Each press follows the ticket, and only finished dishes
  go, but the player meant one.
- **A reason in a very full notebook freezes the page.** In gardens of random pairings, choosing a
  name took up to 0.7 s with 400 spores and 300 results, 1.8 s with 600 and 500, and 26 s with 1,200
  and 1,000.
- **The notebook can rule out a pair whose meeting was covered.** At 390 by 335, Barn 1 and Stable 1
  mingled under a toast, and the result was written. A second window on the bench also sees every
  meeting that the first has off its screen. README.md gives this limit.
- **A result that the player has read can be lost.** At 1280 by 500, scroll until only the captions
  and buttons show, and let Barn 1 and Stable 1 mingle. The caption says "Those that met only
  touched", but Clear drops the meeting without asking, and the plan goes on offering that pair.
  README.md gives this too.
- **Two colonies can share a short border and never meet.** Sow four at once, at (5, 45), (-73, -60),
  (71, -56) and (67, -7), in a dish of radius 100. The second and fourth share a border 8 long, but
  get no result and no cap, even if they match. By my model that happens in 0.4% of dishes with four
  spores in random places. It's hard to see, and the pair can be sown again.
- **"No room for a partner" can come a little early.** A lone spore 29 from the middle has that
  caption after 18 damp hours, so a pair's button may clear it, but a click at the far rim still
  sows a partner.

## 2027-01-09, at da7f13b

A second look, in Chromium, where the review above didn't go. I found three bugs, all in what's
drawn or can be reached. None loses data or gives a wrong verdict. I didn't try the two above again.

**What I tried.** The plan's words, pairs, order and totals for all 120 goals in each of 14 gardens,
against a model written from README.md and given the page's verdicts: all 1,680 agreed. The Results
table's pages, sorting, filter and search, the tray's filters and the chart's keys. The album's zoom,
and its saved picture, with up to 400 strains. Taps, swipes and pinches, screens from 320 wide, a
morning with 14 strains, dark mode, forced colors, sowing at the rim, and double clicks on Clear and
on portraits. Storage that's full or is emptied during play, the Back button after another tab has
played, and a restart of the browser's graphics.

### Bugs

**1. After the browser restarts its graphics, the dishes vanish, and then grow with no threads.**

- *Input.* Sow Barn 1 and Barn 2 in dish 1, mist it, and pause after three hours. Restart the GPU
  process, as a driver's reset would. I used DevTools' `Browser.crashGpuProcess`, with accelerated
  canvases on SwiftShader. Then press Fast.
- *The right answer.* The bench is drawn as before, since the browser gave its canvases back, and
  watching the threads is the game.
- *What it did.* The sky and all three dishes went blank. Once the clock ran, dishes 2 and 3 were
  still missing. Dish 1 came back with no straw, threads or wall, and a scrap of threads grew on the
  bench outside it. The meeting was labeled and written as usual. Going to the Album and back mends
  it, but nothing says so.

**2. In a zoomed album, a swipe or Tab can't bring every portrait into view.**

- *Input.* With 40 strains on a touch screen of 390 by 844, scroll until the album fills the screen,
  pinch it to about three times its size, and keep swiping up. Or in a new garden at 1280 by 800,
  give the album the focus, press + twice, and then Tab.
- *The right answer.* Swiping reaches the last generation, and the portrait with the focus shows.
- *What it did.* The swipes stopped about 190 pixels short, and didn't scroll the page. The last
  portrait was cut in half, with its name off the screen, and so were the zoom buttons. With Tab, the
  album didn't follow the focus. With 14 strains, all three wild ones took it from far above the
  window, and Enter opened a strain that wasn't showing.

**3. A cap at the back of a dish has its top sliced off.** This is only looks.

- *Input.* Sow a matching pair at the far rim, at (-9, -95) and (9, -95), and mist it.
- *The right answer.* A whole cap, as elsewhere on the straw.
- *What it did.* The tallest cap ended in a flat edge against the sky, without its crown.

### For the owner to decide

- **On a phone, the notebook can rule out a pair from a join that was never on the screen.** At 390
  by 844, with Barn 1 matching both 2 and 3, sow those pairs in dishes 2 and 3, mist them, and stay
  on dish 1 until dawn. The morning's dialog names only the first strain's parents unless it's
  scrolled. Press "Back to the bench": both joins are written, and Barn 1 × Barn 4 is ruled out from
  them. README.md counts a strain as seen "since that names the parents", and its limits don't give
  this case. It's the nearest that I came to breaking a rule of SPEC.md.
- **Pressing +4 twice takes spores from two strains.** Each new set moves the tray along. With six
  sets at 1280 by 800, two presses on the same spot, 0.7 s apart, took from Barn and then from Hedge.
  Spores can't be put back.
- **A long album shrinks, on the screen and in its picture.** At 1280 by 800 it's 826 pixels wide
  with 120 strains, 506 with 250 and 326 with 400, where an ink's name is 5 pixels high. One line
  bred for 50 generations makes it 536. Zooming adds no detail.
- **Lines of descent lie on top of each other** where they pass a row, already with 14 strains.
  Pointing at a portrait sorts them out, but in the saved picture some parents can't be told.
- **The notebook misses some conclusions that need only its own two facts.** Let Barn 1, 2 and 3
  mingle with Barn 5, 6 and 7 in turn, and each join Stable 1. Then Barn 4 has to mingle with Barn 8
  and join Stable 1, but its page says "Nothing is settled yet". README.md puts such gaps down to
  shared parents and descent.
- **The Results search takes each word by itself.** "same B" also lists "same A" rows for Barn or
  Stable, and "Barn 1" lists Barn 4 × Stable 1. "Barn 1 x Stable", with a typed x, finds nothing.
