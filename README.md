# Ink Cap Matchmaking

This is a small breeding game for the browser. You pair mushroom spores on dishes of straw, raise
ink caps where their threads join, and fill a family album with portraits in the ink that they
leave. Every spore shows a pigment and a drip, which are its *looks*, and hides two mating genes, A
and B. The puzzle is to work out which pairs can fruit, and to breed the inks that nine neighbors
write to ask for.

A new player needs only the next section. The rest is for looking things up.

## Raising a first strain

You need Stet, and Node 22.15 or later. Run this in the project's folder, and open
http://127.0.0.1:8080.

    stet run --watch

A new garden has four sister spores from each of three wild strains. They're dealt at random, but
every spore matches at least one of its sisters, so these steps work with any deal.

1. In the spore tray, pick Barn's spore 1, and press **Sow** under the first dish. Sow Barn's spores
   2, 3 and 4 in that dish in the same way.
2. Press **Mist** under the dish. The threads spread, and meet after about seven seconds.
3. At 17:00 the dish says "Dry. Mist it to make it grow". Press **Mist** again, and wait for dawn.
4. At 06:00 on day 2, the morning's dialog shows from one to four new strains. The first is Agatha.
5. Press Agatha's **Take four spores**, and then **Back to the bench**. Her spores are now first in
   the tray, and her portrait is in the **Album**, where you can choose an ink to breed next.

## Rules that must always hold

1. Two colonies fruit together only when both mating genes differ.
2. Each set of four sister spores carries exactly two copies of each parent's version of every gene.
   If both parents have the same version, all four sisters have it.
3. The notebook rules out a pairing only from results that you have seen.
4. The page shows nothing of the mating genes, except by what colonies do when they meet.
5. The matchmaker's plan goes only by looks, the album, where you've sown and the results you've
   seen. Where the next pair would go also follows how far the dishes have grown, but gives away no
   mating gene and no unseen meeting.
6. A pair that the plan lists is never ruled out, and if it fruits it gives the ink shown.
7. Until the goal is reached, the plan has a step that can bring it nearer.
8. A pair's button in the plan never throws out a cap, ink that hasn't reached the album, an unseen
   meeting, or colonies that are still going to meet.
9. A press of that button changes one dish at most, and that's the one that the plan named.
10. Another window's clock never undoes what you did without your being told.

## The other rules

### The bench

- You sow the spore in your hand by clicking the straw or pressing Sow. A dish holds four colonies,
  and a spore is never used up.
- Colonies grow while their dish is damp. Nothing dies, so a dry dish just waits.
- Two colonies that match join in a golden seam, and raise a cap. Otherwise they thin out (same A),
  build a wall (same B) or mingle (both the same).
- Caps dissolve overnight, and at dawn each new strain goes into the album.
- Names and labels are drawn in front of the caps, and clear of each other.
- Time passes only while something is happening and the bench is open, with neither the morning's
  dialog nor the question about clearing a dish over it. A hidden tab's clock stops, and doesn't
  catch up.

### What counts as seen

- A meeting is seen once the spot where the two met is on the screen, with the bench open, the tab
  showing and no dialog up. That may be long after they met, with the clock paused or idle.
- A join is also seen once the words that name its parents have been on the screen, whole, in the
  morning's dialog. If that's closed first, the meeting stays unseen until you look in its dish.
- The clock doesn't wait for a look. Colonies meet, caps ripen and strains enter the album all the
  same.
- A pair's result is written once, is dated the day that it's seen, and stays. Until then the
  notebook, its reasons, the tray's marks, the plan and the Results screen know nothing of it. The
  guide, which is the line of advice over the dishes, says only that threads have met in that dish,
  and doesn't even ask for it to be misted.
- While a dish has an unseen meeting, the bench offers a button such as **Look in dish 3**, whatever
  the outcome, and even if that pair has a result from another meeting.
- A dish's Clear button drops its unseen meetings without a result.

### The notebook

The notebook marks the sure and the hopeless partners of the spore in your hand. Choosing a name
there shows the results that it went by. It reasons only from results and from how four sisters
split a gene, and not from shared parents or descent.

### The album

- A strain's shade blends its parents' pigments, and its pattern shows both of their drips. You can
  take its spores, four at a time.
- Each generation has a heading, and may take several rows. You can save the album as a picture.
- You can rename a strain. Two strains can't have names that differ only in case, spacing or the
  usual characters that don't show.
- In a zoomed album, a swipe moves the picture. One that starts with the picture already at its top
  or its foot scrolls the page instead, so swipes reach every portrait, its name and the zoom
  buttons. A portrait that takes the keyboard's focus comes into view, at the same zoom.

### The tray

- The newest set comes first, except that **+4** puts its new set in the place of the one that you
  pressed, which moves along. So that spot is still a +4 for the same strain, with the new four
  beside it.
- After a +4, the tray keeps its scroll and its search, and shows the new set even if none of the
  four has the looks that you searched for. Spores from anywhere else clear the search and scroll
  the tray to its top.
- A spore's name and number never depend on the order.

### The matchmaker

The *goal* is an ink, a shade alone or a pattern alone. There's one at most, and none at first, and
it stays until you change it, drop it or start over. You choose it in the Album's chart of all 100
inks, where the arrow keys move and Enter or Space chooses, or by an open letter's button. The bench
shows only the next letter. The museum's button chooses the shelf's first missing shade, and the
goal stays that shade once it's found.

A goal takes two parents with certain looks, which are its *halves*. An ink with two pigments and
two drips can be split into halves in two ways, and both count. A strain *sheds* a half if its ink
has that pigment and that drip. The plan on the bench is the first of these that applies.

1. The goal is **reached**, by the album's earliest strain that meets it.
2. You **sow** one of the tray's pairs that would give it and aren't ruled out. Sure pairs come
   first, and then they go by the older spore, and then by the other. Five at most are shown, with
   the total.
3. You **take spores**, if both halves are shed. They're for the half that the tray has fewer of,
   from the strain that sheds it most often, and the earliest of those.
4. You **breed a parent first**, for each half that no strain sheds, from the pairs in which one has
   its pigment and the other its drip. If none is left, you take spores as in 3, for the pigment or
   the drip.

Steps 3 and 4 go by the split with fewer halves that no strain sheds, and then with fewer that the
tray lacks. Other ties go by the order of the recipe, such as "woad + madder, beads + feather".

- Of two splits, it's the one that puts the first pigment with the first drip (woad beads).
- Of two halves, it's the one with the first pigment, or for a pattern alone the first drip. That
  half is also the first to be bred.
- Of a half's pigment and its drip, it's the pigment.
- Of four sisters, the one with the lower number counts as the older.

A listed pair shows its ink and names each dish that it already shares, and can still be sown. Its
button sows both spores in the first bare dish. With none bare, it clears the first *finished* dish
without asking, and sows them there. It brings that dish into view and leaves it dry, and the spore
in your hand stays there. With no dish bare or finished, it says that no dish is free, and changes
nothing.

A dish is finished when its caption says "Its ink is in the album", "Those that met only touched" or
"No room for a partner", and it has no unseen meeting. Such a meeting still has its result to give,
and to call its dish free would tell you that the pair hadn't joined.

Whenever the plan lists pairs, it says once where the next would go: "Next pair: dish 2", "Next
pair: dish 2, which will be cleared" or "No dish is free".

### Saving, and other windows

- The garden is kept in the browser, and every tab and window shares it. That includes the goal, the
  tray's order and which meetings have been seen. Starting over replaces it.
- Each window runs its own clock, and saves at every press, on the hour and when it's paused.
- A window that has fallen behind takes up the newer garden, and says that the press which found
  that out wasn't done.
- A browser has no lock on its storage, so a window can save just before it hears of another's
  press. The garden therefore counts each window's changes. A window that's handed one with some
  missing takes it up, and says how many weren't done. Of two presses in two windows at the same
  instant, one stays done, and the other's window says that it wasn't.
- A saved garden is checked as it's read. It's refused if a cap, a strain, a set of sisters or a
  result goes against the genes, or if a seen meeting has no result. A saved meeting that doesn't
  say whether it was seen counts as seen.
- If a saved garden can't be read, the page says so and starts a new one. The first change then
  moves the old text to the storage key `garden.unread`.
- If the browser restarts its graphics, every picture comes back by itself, paused or not.

## Limits

### Browsers

- Stet's pages are experimental, and the game has been tried only in Chromium. Swipes in a zoomed
  album need `touch-action: pan-up` and `pan-down`, which Safari and Firefox may lack.
- The genes are in the browser's storage, for anyone who goes looking. Nothing checks that you
  really saw a saved garden's results.
- A window that's closed within a moment of a press is no longer there to say that it was undone. A
  meeting that was just seen can go back to unseen in the same way, without a word, and is seen
  again if it's still on the screen.

### Dishes

- In a crowded dish, two colonies that share only a very short border can fail to meet.
- "No room for a partner" can come a little early, while a click at the far rim would still sow one.
- A cap at the back rim of a dish can have its top sliced off in the picture.
- After a reload or a restart of the graphics, a dish's threads are grown again up to where they
  were. Single threads can take another course if its spores were sown at different times.

### Results

- The page can't know what you watched. A spot or a line of parents counts if it's on the screen for
  one frame, even under a toast or behind another window.
- You can learn of a meeting that doesn't count yet: from the dish's caption, its description for a
  screen reader, a cap that stands into view, the question about clearing it, or a clock that runs
  on into the night. Reading a strain's parents in the Album doesn't count either, so the notebook
  can leave open a pair whose strain is there.
- The notebook can leave open a pairing that its results and the rule about sisters would settle.
- In a very full notebook, the page freezes while it finds a reason. That has taken up to 0.7
  seconds with 400 spores and 300 results, and 26 seconds with 1,200 spores and 1,000 results.
- The search on the Results screen takes each word by itself, so a row for Barn 4 × Stable 1 is
  among those that "Barn 1" finds.

### Planning

- Each press of a pair's button counts, so a double click can take two dishes.
- The plan is above the tray, so if new spores make it grow or shrink, the whole tray may move.
- On a phone, the line that names the next pair's dish may scroll away.
- The guide doesn't go by the plan, and may say "Clear a dish" when a pair's button would do that.

### Strains and their pictures

- A long album shrinks, on the screen and in its saved picture, and zooming adds no detail. With 400
  strains, an ink's name is about 5 pixels high.
- Lines of descent can lie on top of each other where they pass a row. Pointing at a portrait sorts
  them out, but in the saved picture some parents can't be told.
- A few invisible characters that can be pasted in, such as U+2800 and U+202E, get past the rule on
  names.

## What is proved, and what is only tested

The proofs are about one garden in one tab. That it survives a reload, or play in another tab, is
only tested. The proofs say nothing of calls that panic, or of the JavaScript that Stet generates,
and those in site/src/game rest on Stet's experimental model of a page.

**Fruiting (rule 1).** It's proved that colonies which have met have a cap exactly when both genes
differ, and that every strain's parents differ at both. It's also proved that colonies meet only
when they've spread far enough in one dish, that a meeting stays until its dish is cleared, and that
a caption speaks only of touches, caps or ink that are there. It's proved that collected ink always
has its strain in the album, that no new strain gets there any other way, and that after that only
its name can change. How far colonies spread, what keeps two apart, that those which touch do meet,
and how a cap ripens are only tested.

**Sisters (rule 2).** The rule is proved for every set and all four genes. It's also proved that a
spore never changes, that it can fruit with one of its sisters, and that each gene is split by a
random draw of its own, from all six ways. That the draws come out even and unrelated is only
tested.

**The notebook (rule 3).** It's given the results and the number of sets, and never a genome. These
things are proved.

- It rules out a pairing, or calls one sure, only if the results and rule 2 leave no other outcome.
  So it's never wrong. The results that it cites include that pair's own, or else lead to the same
  verdict by themselves.
- A new garden has no results, and a new meeting is unseen. Only seeing a meeting adds a result,
  which is that meeting's own. Every seen meeting has one, which is dated and kept as the rules say.
- A meeting becomes seen only in the two ways that the rules give, just after the page's check has
  found its spot or its parents' names on the screen.
- Only the clock makes a meeting, and it ticks only while the bench is open with neither dialog over
  it.
- The guide's advice is the same however the meetings went in a dish that has an unseen one.

A notebook that concluded nothing would meet those claims. It's only tested that it does draw
conclusions, that the page shows them on the right spores, that the checks of the screen are right
and in time, and that the dialog draws each strain with its own parents' names.

**Hidden genes (rule 4).** The compiler checks that only the album can read the genes, and that it
hands out a genome only for a spore's looks, for the Results screen's sample dishes, and when the
clock makes colonies meet or collects their ink. Saving also encodes and compares the genes. The
compiler checks that a view can't do that by `json.encode` or the storage, or take a set of sisters
out of the album.

It's proved that with other mating genes, a dish would grow in the same way until its next meeting,
which would come at the same moment. Given the same dishes and results, each spore's looks and name,
each strain's ink, the guide's advice, and the words for a dish or a result would be the same too.

What a view draws is only tested, by comparing the text, the markup and some pixels of two gardens
that differ only in their mating genes. That would miss a leak that's the same in both, or that
shows only in a state that the test doesn't visit.

**The plan (rules 5 to 7).** The matchmaker is given looks, inks and the notebook, and never a
genome or a dish. The three rules are proved of what it works out, and of the choice of the next
pair's dish. The proof of rule 7 needs the album's three wild strains. These things are proved too.

- A goal is called reached exactly when a strain meets it, and the earliest is named. Otherwise, if
  any pair that isn't ruled out would give it, the plan is to sow for it.
- A step to sow lists from one to five pairs, whose ink meets the goal or sheds the missing half. A
  pair is marked as sure exactly when the notebook says so.
- A step to take spores is for a half of the goal, or a missing half's pigment or drip, and names
  the earliest of the strains that shed it most often. That strain can give those looks in a spore
  that fruits with any given partner.
- Only choosing or dropping the goal changes a garden's goal.

The order of the pairs, their total, the odds, and which split and half the plan goes by are only
tested, against a slow model. It's also only tested that following the plan reaches all 120 goals
and sows no pair twice, and that the page shows the plan for the current album and notebook.

**A pair's button (rules 8 and 9).** The two rules and the choice of dish are proved of the step
that sows a pair, which leaves just those two spores there and doesn't mist them. The proofs rely on
a forecast of which colonies will meet, and on a check that a lone colony has left no room. Both are
only tested, and the captions go by them too, so if either were wrong, the button could clear
colonies that you still wanted. It's also only tested that the button sows the pair that it shows,
and that the plan's line names that dish.

**Other windows (rule 10).** It's proved that a window shows a message whenever it takes up a garden
that lacks a change which it had counted, and that neither the clock nor a look alters the count.
That every press is counted, and that a window hears of another's save, is only tested.

**Everything else** is only tested, except that the tray is proved to have every set once. That
includes inks, names, letters, the controls, the layout and the steps to a first strain. The tests
read back text, sample pixels, run the rules as JavaScript too, and drive a real Chromium through a
restart of its graphics. The sky, the shapes of the drips, most of the threads, the words of the
album's headings and how the saved picture looks were checked only by eye. No test times anything.

## The code

The game is written in Stet, and is in site/src. Most files have their tests beside them.

| Place | What it has |
|-|-|
| app.stet | The page, and the claims on who may run the clock, see a meeting, deal spores or read a gene |
| rules/ | The rules and their proofs, with no vars or views |
| game/ | The page's state, the player's actions, the clock, the watch for what's seen, saving and dealing |
| views/ | The markup and its styles |
| paint/ | What's drawn on the canvases, and where |
| helpers.tests | The gardens and the steps that tests share |

A change has to pass the first two of these commands, and the tests need Chromium. The third plays
in two windows, and takes about six minutes.

    stet prove --thorough
    stet test --thorough --scripts
    stet build && SITE=site/tmp/site site/slow/two_windows.mjs

The page uses the starter's look, icons, tabs, dialog, toasts, extra/data_table for the results, and
extra/zoomable for the album. It leaves extra/tree_view, because a strain has two parents and the
tree is an ink drawing, and extra/sortable, because a spore goes to a point on the straw and not a
place in a list. The ink chart takes its keys from widgets/list_keys. It leaves extra/data_table and
its grid, whose headings sort and whose cursor selects and edits cells: the chart has a fixed order,
and each heading and cell is a button that chooses a goal. Every control has visible words, or a row
and a column that name it, so there are no tooltips.
