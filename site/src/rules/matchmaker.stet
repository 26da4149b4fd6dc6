// Plans toward a goal. It's given looks, inks and the notebook, and never a genome or a dish, so it
// has nothing to give away.
import ./album { Album }
import ./genes { Looks }
import ./goals { Goal, Halves, Wanted }
import ./inks { Ink }
import ./notebook { Notebook }

pub const most_shown = 5

// Each spore's looks and each strain's ink, oldest first.
pub data Stock { spores: List<Looks>, inks: List<Ink> }

pub fn Stock.new(album: Album) -> Stock {
  Stock {
    spores: List.filled_by(album.spore_count(), spore => album.looks_of(spore)),
    inks: album.inks(),
  }
}

// Two spores, the older first. Their ink is new if the album lacks it.
pub data Pair { one: Size, other: Size, ink: Ink, is_new: Bool, is_sure: Bool }

pub data Listing { shown: List<Pair>, total: Size }

// A strain to take spores from, and how many in four of them will have the looks to hope for.
pub data Source { strain: Size, hope: Wanted, in_four: Int }

pub type Action = sow(Listing) | take_spores(Source)

// A step with a parent is toward that half, which no strain sheds. Any other is toward the goal.
pub data Step { parent: Wanted? = none, action: Action }

// There are no steps only if a saved album has been edited, and has lost a pigment or a drip.
pub type Plan = reached(Size) | steps(List<Step>)

pub fn Stock.plan(self, book: Notebook, goal: Goal) -> Plan {
  if @inks.find_where(ink => goal.is_met_by(ink)) is some(strain) { return :reached(strain) }

  splits = goal.splits()
  if @listing(book, splits) is some(listing) { return :steps([Step { action: :sow(listing) }]) }

  halves = if @distance(splits[1]) < @distance(splits[0]) { splits[1] } else { splits[0] }
  if @sheds(halves.first) and @sheds(halves.second) {
    return :steps([Step { action: :take_spores(@source(halves) else panic("both are shed")) }])
  }

  var steps = List<Step>()
  if @breeding(book, halves.first) is some(step) { steps.push(step) }
  if halves.second != halves.first and @breeding(book, halves.second) is some(step) {
    steps.push(step)
  }

  :steps(steps)
}

fn Stock.sheds(self, half: Wanted) -> Bool { @inks.any(ink => half.in_four(ink) > 0) }

fn Stock.in_tray(self, half: Wanted) -> Int { @spores.count(looks => half.matches(looks)) }

// How many of the halves no strain sheds, and how many the tray lacks.
fn Stock.distance(self, halves: Halves) -> (Int, Int) {
  both = [halves.first, halves.second]
  (both.count(half => not @sheds(half)), both.count(half => @in_tray(half) == 0))
}

// The step toward a strain that sheds this half, unless there's one already.
fn Stock.breeding(self, book: Notebook, half: Wanted) -> Step? {
  if @sheds(half) { return none }
  if @listing(book, [half.ingredients()]) is some(listing) {
    return Step { parent: half, action: :sow(listing) }
  }

  Step { parent: half, action: :take_spores(try @source(half.ingredients())) }
}

// Where to get more of the half that the tray has fewer of.
fn Stock.source(self, halves: Halves) -> Source? {
  hope = if @in_tray(halves.second) < @in_tray(halves.first) { halves.second } else { halves.first }
  for in_four in [4, 2, 1] {
    if @inks.find_where(ink => hope.in_four(ink) == in_four) is some(strain) {
      return Source { strain, hope, in_four }
    }
  }

  none
}

// The pairs that fit one of the splits and aren't ruled out, or none if there are none.
fn Stock.listing(self, book: Notebook, splits: [Halves]) -> Listing? {
  var sure = List<(Size, Size)>(), open = List<(Size, Size)>()
  for one, looks in @spores {
    page = book.about(one)
    for other in one + 1..@spores.size {
      if not splits.any(halves => halves.fit(looks, @spores[other])) { continue }
      match page.verdict(one, other) {
        :sure => sure.push((one, other))
        :open => open.push((one, other))
        :same_a | :same_b | :same_both => {}
      }
    }
  }

  ranked = sure + open
  if ranked.is_empty() { return none }
  Listing {
    shown: ranked[..min(ranked.size, most_shown)].map(((one, other)) => @pair(book, one, other)),
    total: ranked.size,
  }
}

fn Stock.pair(self, book: Notebook, one: Size, other: Size) -> Pair {
  ink = inks.ink_of(@spores[one], @spores[other])
  Pair { one, other, ink, is_new: not @inks.has(ink), is_sure: book.verdict(one, other) == :sure }
}
