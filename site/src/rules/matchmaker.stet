// Plans toward a goal. It's given looks, inks and the notebook, and never a genome or a dish, so it
// has nothing to give away.
import ./album { Album }
import ./garden { Garden }
import ./genes { Drip, Looks, Pigment }
import ./goals { Goal, Halves, Wanted }
import ./inks { Ink }
import ./notebook { Notebook }

pub const most_shown = 5

// Each spore's looks and each strain's ink, oldest first.
pub data Stock { spores: List<Looks>, inks: List<Ink> }

pub fn Stock.new(album: Album) -> Stock {
  claim result.spores.size == album.spore_count()
  claim every spore, looks in result.spores { looks == album.looks_of(spore) }
  claim result.inks == album.strains.map(strain => strain.ink())

  Stock {
    spores: List.filled_by(album.spore_count(), spore => album.looks_of(spore)),
    inks: album.inks(),
  }
}

// Two spores, the older first.
pub data Pair { one: Size, other: Size, ink: Ink, is_sure: Bool }

pub data Listing { shown: List<Pair>, total: Size }

// A strain to take spores from, and how many in four of them will have the looks to hope for.
pub data Source { strain: Size, hope: Wanted, in_four: Int }

pub type Action = sow(Listing) | take_spores(Source)

// A step with a parent is toward that half, which no strain sheds. Any other is toward the goal.
pub data Step { parent: Wanted? = none, action: Action }

// There are no steps only if a saved album has been edited, and has lost a pigment or a drip.
pub type Plan = reached(Size) | steps(List<Step>)

pub fn Plan.lists_pairs(self) -> Bool {
  self is :steps(steps) and steps.any(step => step.action is :sow(_))
}

pub fn Stock.plan(self, book: Notebook, goal: Goal) -> Plan {
  // It's reached by the earliest strain that meets it. Until then there's a step, and it's sound.
  claim match result {
    :reached(strain) => strain < @inks.size
      and goal.is_met_by(@inks[strain])
      and every earlier in @inks[..strain] { not goal.is_met_by(earlier) }
    :steps(steps) => (every ink in @inks { not goal.is_met_by(ink) })
      and (every step in steps { @is_nearer(book, goal, step) })
      and (if @has_every_look() { not steps.is_empty() })
  }

  // It says to sow for the goal itself whenever there's a pair for that.
  claim if result is :steps(steps) and steps is not [Step { parent: none, action: :sow(_) }] {
    every one in 0..@spores.size {
      every other in one + 1..@spores.size {
        if goal.is_met_by(inks.ink_of(@spores[one], @spores[other]))
            and book.verdict(one, other) returns verdict {
          verdict.is_ruled_out
        }
      }
    }
  }

  if @inks.find_where(ink => goal.is_met_by(ink)) is some(strain) { return :reached(strain) }

  splits = goal.splits()
  if @listing(book, splits) is some(listing) { return :steps([Step { action: :sow(listing) }]) }

  halves = if @distance(splits[1]) < @distance(splits[0]) { splits[1] } else { splits[0] }
  if @sheds(halves.first) and @sheds(halves.second) {
    return :steps([Step { action: :take_spores(@source(halves) else panic("both are shed")) }])
  }

  var steps = List<Step>()
  if @breeding(book, halves.first) is some(step) { steps.push(step) }
  if halves.second != halves.first and @breeding(book, halves.second) is some(step) {
    steps.push(step)
  }

  :steps(steps)
}

fn Stock.sheds(self, half: Wanted) -> Bool { @inks.any(ink => half.in_four(ink) > 0) }

fn Stock.in_tray(self, half: Wanted) -> Int { @spores.count(looks => half.matches(looks)) }

// How many of the halves no strain sheds, and how many the tray lacks.
fn Stock.distance(self, halves: Halves) -> (Int, Int) {
  both = [halves.first, halves.second]
  (both.count(half => not @sheds(half)), both.count(half => @in_tray(half) == 0))
}

// The step toward a strain that sheds this half, unless there's one already.
fn Stock.breeding(self, book: Notebook, half: Wanted) -> Step? {
  claim if result is some(step) {
    step.parent == half and not @sheds(half) and @breeds(book, half, step.action)
  }

  claim if @has_every_look() and not @sheds(half) { result is not none }

  if @sheds(half) { return none }
  if @listing(book, [half.ingredients()]) is some(listing) {
    return Step { parent: half, action: :sow(listing) }
  }

  Step { parent: half, action: :take_spores(try @source(half.ingredients())) }
}

// Where to get more of the half that the tray has fewer of.
fn Stock.source(self, halves: Halves) -> Source? {
  claim if result is some(source) {
    @is_best(source) and (source.hope == halves.first or source.hope == halves.second)
  } else {
    not @sheds(halves.first) or not @sheds(halves.second)
  }

  hope = if @in_tray(halves.second) < @in_tray(halves.first) { halves.second } else { halves.first }
  for in_four in [4, 2, 1] {
    if @inks.find_where(ink => hope.in_four(ink) == in_four) is some(strain) {
      return Source { strain, hope, in_four }
    }
  }

  none
}

// The pairs that fit one of the splits and aren't ruled out, or none if there are none.
fn Stock.listing(self, book: Notebook, splits: [Halves]) -> Listing? {
  claim if result is some(listing) {
    @is_true_listing(book, listing) and every pair in listing.shown {
      splits.any(halves => halves.fit(@spores[pair.one], @spores[pair.other]))
    }
  }

  claim if result is none {
    every one in 0..@spores.size {
      every other in one + 1..@spores.size {
        if book.verdict(one, other) returns _ { not @is_candidate(book, splits, one, other) }
      }
    }
  }

  var sure = List<(Size, Size)>(), open = List<(Size, Size)>()
  for one, looks in @spores {
    invariant every it in sure { @is_candidate(book, splits, it.0, it.1) }
    invariant every it in open { @is_candidate(book, splits, it.0, it.1) }
    invariant if sure.is_empty() and open.is_empty() {
      every older in 0..one {
        every newer in older + 1..@spores.size {
          if book.verdict(older, newer) returns _ { not @is_candidate(book, splits, older, newer) }
        }
      }
    }

    page = book.about(one)
    for other in one + 1..@spores.size {
      invariant if sure.is_empty() and open.is_empty() {
        every newer in one + 1..other {
          if book.verdict(one, newer) returns _ { not @is_candidate(book, splits, one, newer) }
        }
      }

      if not splits.any(halves => halves.fit(looks, @spores[other])) { continue }
      match page.verdict(one, other) {
        :sure => sure.push((one, other))
        :open => open.push((one, other))
        :same_a | :same_b | :same_both => {}
      }
    }
  }

  ranked = sure + open
  if ranked.is_empty() { return none }
  Listing {
    shown: ranked[..min(ranked.size, most_shown)].map(((one, other)) => @pair(book, one, other)),
    total: ranked.size,
  }
}

fn Stock.pair(self, book: Notebook, one: Size, other: Size) -> Pair {
  ink = inks.ink_of(@spores[one], @spores[other])
  Pair { one, other, ink, is_sure: book.verdict(one, other) == :sure }
}

// Whether the step is a true one, and can bring the goal nearer.
spec fn Stock.is_nearer(self, book: Notebook, goal: Goal, step: Step) -> Bool {
  match step.parent {
    none => match step.action {
      :sow(listing) => @is_true_listing(book, listing)
        and every pair in listing.shown { goal.is_met_by(pair.ink) }
      :take_spores(source) => @is_best(source) and is_half_of(goal, source.hope)
    }
    some(half) => is_half_of(goal, half) and not @sheds(half) and @breeds(book, half, step.action)
  }
}

spec fn Stock.breeds(self, book: Notebook, half: Wanted, action: Action) -> Bool {
  match action {
    :sow(listing) => @is_true_listing(book, listing)
      and every pair in listing.shown { half.in_four(pair.ink) > 0 }
    :take_spores(source) => @is_best(source)
      and (source.hope == Wanted { pigment: half.pigment }
        or source.hope == Wanted { drip: half.drip })
  }
}

spec fn is_half_of(goal: Goal, half: Wanted) -> Bool {
  any halves in goal.splits() { half == halves.first or half == halves.second }
}

// Whether it has from one to five pairs, none is ruled out, and all that it says of each is true.
spec fn Stock.is_true_listing(self, book: Notebook, listing: Listing) -> Bool {
  listing.total >= 1
    and listing.shown.size == min(listing.total, 5)
    and every pair in listing.shown {
      pair.one < pair.other < @spores.size
        and pair.ink == inks.ink_of(@spores[pair.one], @spores[pair.other])
        and not book.verdict(pair.one, pair.other).is_ruled_out
        and pair.is_sure == (book.verdict(pair.one, pair.other) == :sure)
    }
}

// Whether the strain sheds the looks at those odds, no strain does better, and no earlier one as
// well.
spec fn Stock.is_best(self, source: Source) -> Bool {
  source.strain < @inks.size
    and source.in_four is 1 | 2 | 4
    and source.in_four == source.hope.in_four(@inks[source.strain])
    and every strain, ink in @inks {
      source.hope.in_four(ink) <= source.in_four - Int(strain < source.strain)
    }
}

spec fn Stock.has_every_look(self) -> Bool {
  (every pigment: Pigment { @sheds(Wanted { pigment }) })
    and (every drip: Drip { @sheds(Wanted { drip }) })
}

spec fn Stock.is_candidate(self, book: Notebook, splits: [Halves], one: Size, other: Size) -> Bool {
  one < other < @spores.size
    and splits.any(halves => halves.fit(@spores[one], @spores[other]))
    and not book.verdict(one, other).is_ruled_out
}

// The plan would be the same if every spore had other mating genes, whatever was in the dishes.
pub proof fn plan_keeps_secret(garden: Garden, twin: Garden, goal: Goal) {
  require garden.album.looks_like(twin.album) and garden.results == twin.results
  claim if plan_for(goal, garden) returns ours and plan_for(goal, twin) returns theirs {
    ours == theirs
  }
}

// game/game.stet does the same, with the notebook that it already has.
fn plan_for(goal: Goal, garden: Garden) -> Plan {
  Stock(garden.album).plan(Notebook(garden.album.set_count(), garden.results), goal)
}

// The strain that two spores raise has the ink of their looks, whichever was sown first.
pub proof fn pair_gives_its_ink(album: Album, one: Size, other: Size) {
  claim if album.child_of(one, other) is some(child) {
    album.strains[child].ink() == inks.ink_of(album.looks_of(one), album.looks_of(other))
  }
}

// The wild strains have every pigment and drip, and no strain is ever lost.
pub proof fn every_look_is_kept(album: Album) {
  require album.keeps_strains_of(Album())
  claim if Stock(album) returns stock { stock.has_every_look() }
}
