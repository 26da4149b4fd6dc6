# Ink Cap Matchmaking

A small breeding game on a 2D canvas. Pair mushroom spores on dishes of straw, raise ink caps where
their threads join, and fill a family album with portraits in the ink that they leave.

It's written in Stet, whose pages are experimental. It has been tried only in Chromium.

    stet run --watch    # serves it at http://127.0.0.1:8080, and needs Node 22.15 or later
    stet test           # the page tests need Chromium
    stet prove
    stet build && SITE=site/tmp/site site/slow/two_windows.mjs    # too slow for the gate

## How to play

1. Pick a spore from the tray, and click the straw or press **Sow**. A dish holds four, and a spore
   is never used up.
2. **Mist** the dish, and again when it dries. Nothing dies: a dry dish just waits.
3. Watch where the colonies meet. A golden seam is a match. Otherwise they thin out (same gene A),
   build a wall (same B) or mingle (both the same).
4. The notebook marks the sure and the hopeless partners of the spore in your hand. Choose a name
   there to see the results that it went by. It reasons only from those and from how four sisters
   split a gene, and not from shared parents or descent. Even those two facts can settle a pairing
   that it leaves open.
5. Caps dissolve overnight, and at dawn each new strain goes into the **Album**. Its shade blends its
   parents' pigments, and its pattern shows both of their drips. Take four spores from it, and go on.
   Each generation has a heading there, and may take several rows.

Nine letters ask for particular inks, and the matchmaker plans toward any that you choose. You can
rename strains, and save the album as a picture. Time passes only while the bench is open and
something is happening, and the game is kept in the browser.

Two strains can't have names that differ only in case, spacing or the usual characters that don't
show. A few that can be pasted in, such as U+2800 and U+202E, get past that. If a saved garden can't
be read, the page says so and starts a new one, and the first change moves the old text to the storage
key `garden.unread`.

REVIEWS.md has other known faults. Of its points, only these have been mended: the unseen join, the
lost click, +4, the blank pictures and the zoomed album.

## The tray

The newest set comes first, except that **+4 puts its new set in the place of the one that you
pressed,** which moves along. So that spot is still a +4 for the same strain, with the new four
beside it. The tray keeps its scroll and its search, and shows the new set even if none of the four
has the looks that you searched for. The order is kept with the garden. Spores from anywhere else
clear the search and scroll the tray to its top. A spore's name and number never depend on the
order.

**The limit.** The plan is above the tray, so if new spores make it grow or shrink, the whole tray
may move.

## The pictures

In a zoomed album, a swipe moves the picture. One that starts with the picture already at its top or
its foot scrolls the page instead, so swipes reach every portrait, its name and the zoom buttons. That
takes `touch-action: pan-up` and `pan-down`, which Safari and Firefox may lack. A portrait that takes
the keyboard's focus comes into view, at the same zoom.

If the browser restarts its graphics, every picture comes back by itself, paused or not. A dish's
threads are grown again up to where they were, as they are after a reload, so single threads can take
another course if its spores were sown at different times.

## Two windows

Tabs and windows share one garden. Each runs its own clock, and saves at every press, on the hour and
when it's paused. A tab that has fallen behind takes up the newer garden, and says that the click
which found that out wasn't carried out.

This must always hold: **another window's clock never undoes what you did without your being told.**
A browser has no lock on its storage, so a window can save just before it hears of another's press.
The garden therefore counts each window's changes. A window that's handed one with some missing takes
it up, and says how many weren't done. Of two presses in two windows at the same instant, one stays
done, and the other's window says that it wasn't.

**The limit.** A window that's closed within a moment of a press is no longer there to say that it
was undone. A meeting that was just seen can go back to unseen in the same way, without a word, and
is seen again if it's still on the screen.

## The matchmaker

**The goal** is an ink, a shade alone or a pattern alone. Choose it in the Album's chart of all 100
inks, where the arrow keys move and Enter or Space chooses, or by an open letter's button. The bench
still shows only the next letter. The museum's button chooses the shelf's first missing shade, and
the goal stays that shade once it's found. There's one goal at most, and none at first. It's kept
with the garden, in every tab, until it's changed or dropped, or you start over.

A goal takes two parents with certain looks, which are its *halves*. An ink with two pigments and two
drips can be split into halves in two ways, and both count. A strain *sheds* a half if its ink has
that pigment and that drip. The bench shows the first of these that applies:

1. **Reached,** by the album's earliest strain that meets the goal.
2. **Sow** one of the tray's pairs that would give it, unless the notebook rules that pair out. Sure
   pairs come first, and then they go by the older spore, and then by the other. Five at most are
   shown, with the total.
3. **Take spores,** if both halves are shed. It's for the half that the tray has fewer of, from the
   strain that sheds it most often, and the earliest of those.
4. **Breed a parent first,** for each half that no strain sheds, from the pairs in which one has its
   pigment and the other its drip. If none is left, take spores as in 3, for the pigment or the drip.

Steps 3 and 4 go by the split with fewer halves that no strain sheds, and then with fewer that the
tray lacks. **Other ties go by the order of the recipe,** such as "woad + madder, beads + feather":

- Of two splits, it's the one that puts the first pigment with the first drip (woad beads).
- Of two halves, it's the one with the first pigment, or for a pattern alone the first drip. That
  half is also the first to be bred.
- Of a half's pigment and its drip, it's the pigment.
- Of four sisters, the one with the lower number counts as the older.

**A pair's button** sows both in the first bare dish. With none bare, it clears the first *finished*
dish without asking, and sows them there. It brings that dish into view, and leaves it dry. The spore
in your hand stays there. With no dish bare or finished, it says that no dish is free, and changes
nothing. A pair shows its ink and names each dish that it already shares, and can still be sown. Each
press counts, so a double click can take two dishes.

A dish is finished when it has nothing more to give. Its caption then says "Its ink is in the album",
"Those that met only touched" or "No room for a partner". **A dish with an unseen meeting isn't
finished, whatever its caption says.** It still has that result to give, and to call it free would
tell you that the pair hadn't joined. "No room for a partner" can come a little early, while a click
at the far rim would still sow one.

Whenever the plan lists pairs, it says once where the next would go: "Next pair: dish 2", "Next pair:
dish 2, which will be cleared" or "No dish is free". On a phone, that line may scroll away. The guide
doesn't go by the plan, and may say "Clear a dish" when a pair's button would do that for you.

These must always hold:

- The plan goes only by looks, the album, where you've sown and the results you've seen. Where the
  next pair would go also follows how far the dishes have grown, but gives away no mating gene and no
  unseen meeting.
- A listed pair is never ruled out, and if it fruits it gives the ink shown.
- Until the goal is reached, there's a step that can bring it nearer.
- A pair's button never throws out a cap, ink that hasn't reached the album, an unseen meeting, or
  colonies that are still going to meet.
- A press changes one dish at most, and that's the one that the plan named.

## What counts as seen

- A meeting is seen once the spot where the two met is on the screen, with the bench open, the tab
  showing and no dialog up. That may be long after they met, with the clock paused or idle.
- A join is also seen once the words that name its parents have been on the screen, whole, in the
  morning's dialog. If that's closed first, the meeting stays unseen until you look in its dish. Its
  strain enters the album at dawn either way.
- A pair's result is written once, is dated the day that it's seen, and stays. Until then the
  notebook, its reasons, the tray's marks, the plan and the Results screen know nothing of it. The
  guide says only that threads have met in that dish, and doesn't even ask for it to be misted.
- The clock doesn't wait for a look. Colonies meet and caps ripen all the same.
- While a dish has an unseen meeting, the bench offers a button such as **Look in dish 3**, whatever
  the outcome, and even if that pair has a result from another meeting.
- A dish's Clear button drops its unseen meetings without a result. A pair's button never does.
- An unseen meeting stays unseen through a reload, and one that's seen in any tab is seen in all.
  In a garden that was saved before this rule, every meeting is seen.

**The limit.** The page can't know what the player watched. A spot or a line of parents counts if it's
on the screen for one frame, even under a toast or behind another window. And a player can learn of a
meeting that doesn't count yet: from the dish's caption, its description for a screen reader, a cap
that stands into view, the question about clearing it, or a clock that runs on into the night.
**Reading a strain's parents in the Album doesn't count,** so the notebook can leave open a pair
whose strain is there.

## The rules, and what's proved

The rules are in site/src/rules, which has no vars or views. The canvas code is in paint/, the
markup in views/, and the state in game.stet. A *tick* is one step of the game's clock, and there
are 30 in each of its hours.

**The proofs don't cover saving.** Where they say that a strain, a result, a dish or the goal is
kept, that's while you play one garden in one tab. Starting over replaces the garden. That it
survives a reload, or play in another tab, is only tested. It's proved that a tab shows a message
whenever it takes up a garden that lacks a change which it had counted, and that neither the clock
nor a look alters the count. That every press is counted, and that a tab hears of another's save, is
only tested.

**Two colonies fruit together only when both mating genes differ.** Proved:

- Colonies that have met have a cap exactly when both genes differ. The two parents of every strain
  differ at both.
- Two colonies meet only if they're in the same dish and have spread far enough to reach each other.
  Their meeting stays until the dish is cleared.
- Collected ink always has its strain in the album, and no new strain gets there any other way.
  After that, only the strain's name can change.
- A caption speaks of touching, caps or ink only if the dish has them.

Only tested: how far colonies spread, that the glass or a third colony can keep two apart, how a cap
ripens into ink, and that colonies which touch do meet. In a crowded dish, two that share only a
very short border can fail to meet.

**Each set of four sister spores carries exactly two copies of each parent's version of every gene.**
Proved for every set in the album, and for all four genes. If both parents have the same version,
all four sisters have it. It's also proved that a spore never changes, that every spore can fruit
with one of its sisters, and that in each new set every gene is split by a random draw of its own,
from all six ways. That the draws come out even and unrelated is only tested.

**The notebook rules out a pairing only from results the player has seen.** Its reasoning is given
the results and the number of sets, and never a genome. Proved:

- It rules out a pairing only if those results and the rule about sisters leave it no way to fruit.
  It calls one sure only if they leave it no way to fail.
- So it never rules out a pair that would really fruit, or calls one sure that wouldn't.
- The evidence for a verdict is taken from the results. It has that pair's own meeting, or else it
  leads to the same verdict by itself.
- A new garden has no results, and a new meeting is unseen. Only seeing a meeting adds a result. It
  adds that meeting's own, with that day's date, unless the pair has one.
- Every meeting that has been seen has a result, and no result is ever changed or removed.
- The clock ticks only while the bench is open, with neither the morning's dialog nor the question
  about clearing a dish over it.
- A meeting becomes seen in just two ways. Either the bench is open like that, and the page's check
  has just found its spot on the screen. Or a strain is in the morning's dialog, and the check has
  just found its parents' names on the screen. That counts for their meetings and no others.
- Sowing, misting, clearing, taking spores and renaming make no meeting.
- The guide's advice is the same however the meetings went in a dish that has an unseen one.

Only tested: that the checks of the screen are right and are made in time, that the dialog draws
each new strain with its own parents' names, the Look buttons, that a hidden tab's clock stops and doesn't
catch up, that names and labels are drawn in front of the caps and clear of each other, and that the
page shows the notebook's verdicts on the right spores. A notebook that concluded nothing would meet
the claims. That it does draw conclusions is only tested.

**The page shows nothing of the mating genes, except by what colonies do when they meet.** The tray
and the pictures are given a spore's looks, and not its genome.

- The compiler checks that only the album can read the fields that hold the genes. It also checks
  that the one call which hands out a genome is used only for a spore's looks, for the sample
  dishes on the Results screen, and during a tick, when two colonies meet or their ink goes into the
  album. Saving also encodes the genes, and compares them to tell one garden from another.
- The compiler checks that a view can't take a set of sisters out of the album, to compare it with
  another, and can't call `json.encode` or use the storage.
- Proved: with other mating genes, a dish would grow in just the same way until its next meeting,
  and that would come at the same tick. Given the same dishes and results, these would be the same
  too: each spore's looks and name, each strain's ink, the guide's advice, the dishes' descriptions
  and the notebook's account of each result. A dish's caption is worked out from the dish alone.
- No claim can say what a view draws, and there are other ways to encode an album. So a test opens
  two gardens that differ only in their mating genes. On all three screens, it compares the text,
  the whole markup with every attribute and style, and a sample of the canvases' pixels. The page
  hands it the markup in answer to an `inspect` event, which nothing else sends. It would miss a
  leak that's the same in both gardens, or that shows only in a state that it doesn't visit.

The genes are in the browser's storage, for anyone who goes looking.

**The plan is sound, and gives nothing away.** The matchmaker is given each spore's looks, each
strain's ink and the notebook, and never a genome or a dish. Proved:

- Two gardens with the same results, whose albums differ only in mating genes, have the same plan,
  whatever is in their dishes, apart from where the next pair would go. The dishes that a pair names
  go only by where its spores were sown.
- A listed pair isn't ruled out, and is marked as sure exactly when the notebook says so. If it
  raises a strain, that has the ink shown, which meets the goal or sheds the half that's missing.
- A goal is called reached exactly when a strain meets it, and the earliest is named. Otherwise, if
  any pair that isn't ruled out would give it, the plan is to sow for it.
- Until then there's a step, so long as the album has its three wild strains. A step to sow lists
  from one to five pairs. A step to take spores is for a half of the goal, or a missing half's
  pigment or drip, and names the earliest of the strains that shed it most often.
- A strain that sheds some looks can give them in a spore that fruits with any given partner.
- Only choosing or dropping the goal changes a garden's goal.

Only tested, against a slow model: the order of the pairs, their total, which split and which half
the plan goes by, and whether the odds are 4, 2 or 1. Also only tested: that following the plan does
reach each of the 120 goals and sows no pair twice, that the page gives the matchmaker the current
album and notebook and shows what it says, the chart, every button and the layout.

The plan is worked out when the goal, the album or the results change, and not at each tick. With 400
spores that took about 4 ms as JavaScript, and up to 50 ms under Chromium's profiler. That was
measured by hand, and no test times it.

**A pair's button throws out nothing that you still need.** Proved:

- The dish that's worked out for the next pair is the first bare one, or else the first finished one,
  and there's none only if no dish is either. A dish is finished exactly when it has one of the three
  captions and no unseen meeting.
- Sowing a pair leaves just its two spores in that dish, and changes no other. A finished dish starts
  afresh and dry, and a bare one isn't misted. With no dish free, none changes.
- It never removes an unseen meeting, or a cap whose ink hasn't been collected. It leaves alone any
  dish in which the game forecasts that more colonies will meet.
- Which dish is next goes by the dishes alone. It's the same however the meetings went in a dish that
  has an unseen one, and the same as if that dish were still growing.

That forecast is only tested, and so is the check that a lone colony has left no room for a partner.
The captions go by the same two, so if either were wrong, the button could clear colonies that you
still wanted and the proofs would still hold.

Also only tested: that the button sows the pair that it shows and does nothing else, that the plan's
line names that dish and keeps up, in a second tab too, that the dish comes into view with no old
threads, and that the seven letters for inks can be answered without Clear. The line is worked out at
each tick, which took about 0.1 ms or less as JavaScript with four colonies in every dish. That was
measured by hand.

**Where the proofs stop.** A saved garden, or another tab's, is checked as it's read. It's refused if
a cap, a strain, a set of sisters or a result goes against the genes, or if a seen meeting has no
result. Nothing checks that you really saw its results. The proofs say nothing of calls that panic,
or of the JavaScript that Stet generates, and those in game.stet rest on Stet's experimental model of
a page. The rules' tests also run as JavaScript, under `stet test --scripts`.

Everything else is only tested: inks, names, letters, the controls, the tray's order (though it's
proved to have every set once), the album's zoom, and what's written and drawn, for which the tests
read back text and sample pixels. Two scripts drive a real Chromium: one restarts its graphics, and
the slow one plays in two windows. The sky, the shapes of the drips, most of the threads, the words
of the album's headings and the saved picture were checked only by eye.

## Stet's parts

The page uses the starter's look, icons, tabs, dialog, toasts, extra/data_table for the results, and
extra/zoomable for the album. It leaves extra/tree_view, because a strain has two parents and the
tree is an ink drawing, and extra/sortable, because a spore goes to a point on the straw and not a
place in a list. The ink chart takes its keys from widgets/list_keys. It leaves extra/data_table and
its grid, whose headings sort and whose cursor selects and edits cells: the chart has a fixed order,
and each heading and cell is a button that chooses a goal. Every control has visible words, or a row
and a column that name it, so there are no tooltips.
