# Ink Cap Matchmaking

A small breeding game on a 2D canvas. Pair mushroom spores on dishes of straw, raise ink caps where
their threads join, and fill a family album with portraits in the ink that they leave.

It's written in Stet, whose pages are experimental. It has been tried only in Chromium.

    stet run --watch    # serves it at http://127.0.0.1:8080, and needs Node 22.15 or later
    stet test           # the page tests need Chromium
    stet prove

## How to play

1. Pick a spore from the tray, and click the straw or press **Sow**. A dish holds four, and a spore
   is never used up.
2. **Mist** the dish, and again when it dries. Nothing dies: a dry dish just waits.
3. Watch where the colonies meet. A golden seam is a match. Otherwise they thin out (same gene A),
   build a wall (same B) or mingle (both the same).
4. The notebook marks the sure and the hopeless partners of the spore in your hand. Choose a name
   there to see the results that it went by.
5. Caps dissolve overnight, and at dawn each new strain goes into the **Album**. Its shade blends its
   parents' pigments, and its pattern shows both of their drips. Take four spores from it, and go on.

Nine letters ask for particular inks. You can rename strains, and save the album as a picture. Time
passes only while the bench is open and something is happening, and the game is kept in the browser.

## The rules, and what's proved

The rules are in site/src/rules, which has no vars or views. The canvas code is in paint/, the
markup in views/, and the state in game.stet.

**Two colonies fruit together only when both mating genes differ.** Proved: colonies that have met
have a cap exactly when both genes differ, and the two parents of every strain differ at both. When
and where colonies meet, and how a cap ripens and reaches the album, are only tested.

**Each set of four sister spores carries exactly two copies of each parent's version of every gene.**
Proved for every set in the album, and for all four genes. If both parents have the same version,
all four sisters have it. It's also proved that every spore can fruit with one of its sisters. That
the genes get mixed is only tested.

**The notebook rules out a pairing only from results the player has seen.** Its reasoning is given
the results and the number of sets, and never a genome. Proved:

- A pairing that it rules out fails under every assignment of genes that fits those results and the
  rule about sisters. One that it calls sure fruits under every such assignment.
- The spores' real genes are such an assignment, so it never rules out a pair that would fruit.
- As time passes, a result is written down only if its meeting is in one of the dishes.

A notebook that concluded nothing would meet those claims. That it does draw conclusions, and cites
enough results for each, is only tested, and it may miss some that a patient player could find.
"Seen" means that the meeting happened while the bench was the open screen, even if its dish was
scrolled out of view.

The proofs say nothing of calls that panic. Everything else is only tested: inks, names, letters,
saving, the controls, and what's written and drawn, for which the tests read back text and sample
pixels. The sky, the shapes of the drips and most of the threads were checked only by eye.

## Stet's parts

The page uses the starter's look, icons, tabs, dialog, toasts, extra/data_table for the results, and
extra/zoomable for the album. It leaves extra/tree_view, because a strain has two parents and the
tree is an ink drawing, and extra/sortable, because a spore goes to a point on the straw and not a
place in a list. Every control has visible words, so there are no tooltips.
