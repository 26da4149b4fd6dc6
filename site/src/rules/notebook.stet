// The notebook's reasoning. It's given the results that the player has seen and the number of sets
// of sisters, and never a genome, so it has nothing to give away.
import ./genes { Reaction }
import ./likeness { Clue, Likeness }

// Two spores' colonies were seen to meet.
pub data Result { one: Size, other: Size, reaction: Reaction, day: Int }

pub table Verdict | is_ruled_out: Bool {
  open            | false
  sure            | false
  same_a          | true
  same_b          | true
  same_both       | true
}

pub type Notebook { mating_a: Likeness, mating_b: Likeness }

// A guess at the versions of both mating genes in every spore.
pub data Guess { mating_a: List<Int>, mating_b: List<Int> }

pub spec fn Guess.fruits(self, one: Int, other: Int) -> Bool {
  @mating_a.get(one) != @mating_a.get(other) and @mating_b.get(one) != @mating_b.get(other)
}

pub spec fn Guess.explains(self, seen: Result) -> Bool {
  seen.reaction.shares_a == (@mating_a.get(seen.one) == @mating_a.get(seen.other))
    and seen.reaction.shares_b == (@mating_b.get(seen.one) == @mating_b.get(seen.other))
}

// Whether the guess could be right, for all that the player has seen.
pub spec fn Guess.fits(self, set_count: Int, results: [Result]) -> Bool {
  (every set in 0..set_count {
    likeness.is_set_paired(@mating_a, set) and likeness.is_set_paired(@mating_b, set)
  }) and (every seen in results { @explains(seen) })
}

pub spec fn Notebook.is_true_of(self, guess: Guess) -> Bool {
  @mating_a.is_true_of(guess.mating_a) and @mating_b.is_true_of(guess.mating_b)
}

pub fn Notebook.new(set_count: Size, results: [Result]) -> Notebook {
  claim every guess: Guess {
    if guess.fits(set_count, results) { result.is_true_of(guess) }
  }

  clues_to_a =
    results.map(seen => Clue { one: seen.one, other: seen.other, is_same: seen.reaction.shares_a })
  clues_to_b =
    results.map(seen => Clue { one: seen.one, other: seen.other, is_same: seen.reaction.shares_b })
  Notebook {
    mating_a: likeness.deduce(set_count, clues_to_a),
    mating_b: likeness.deduce(set_count, clues_to_b),
  }
}

// With the claim above, this says that a pairing is ruled out only if it fails under every guess
// that fits the results, and is called sure only if it fruits under every one.
pub fn Notebook.verdict(self, one: Size, other: Size) -> Verdict {
  claim every guess: Guess {
    if @is_true_of(guess) and result != :open { guess.fruits(one, other) == (result == :sure) }
  }

  // The gene that it blames is the one that they share.
  claim every guess: Guess {
    if @is_true_of(guess) {
      (if result is :same_a | :same_both { guess.mating_a.get(one) == guess.mating_a.get(other) })
        and (if result is :same_b | :same_both {
          guess.mating_b.get(one) == guess.mating_b.get(other)
        })
    }
  }

  match (@mating_a.is_same(one, other), @mating_b.is_same(one, other)) {
    (some(true), some(true)) => :same_both
    (some(true), _) => :same_a
    (_, some(true)) => :same_b
    (some(false), some(false)) => :sure
    else => :open
  }
}

// One spore's page. It has the same verdicts on that spore, and is quicker to read.
pub fn Notebook.about(self, one: Size) -> Notebook {
  claim every other: Size {
    if result.verdict(one, other) returns ours and @verdict(one, other) returns theirs {
      ours == theirs
    }
  }

  Notebook { mating_a: @mating_a.about(one), mating_b: @mating_b.about(one) }
}

pub data Partners { sure: List<Size>, ruled_out: List<Size>, open: List<Size> }

// Every other spore, sorted by the verdict on pairing it with this one.
pub fn Notebook.partners(self, spore: Size, spore_count: Size) -> Partners {
  claim every guess: Guess {
    if @is_true_of(guess) {
      (every other in result.ruled_out { not guess.fruits(spore, other) })
        and (every other in result.sure { guess.fruits(spore, other) })
    }
  }

  others = List.filled_by(spore_count, other => Size(other)).filter(other => other != spore)
  Partners {
    sure: others.filter(other => @verdict(spore, other) == :sure),
    ruled_out: others.filter(other => @verdict(spore, other).is_ruled_out),
    open: others.filter(other => @verdict(spore, other) == :open),
  }
}

// A few of the results that are enough by themselves for the verdict on a pairing.
pub fn evidence(set_count: Size, results: [Result], one: Size, other: Size) -> List<Result> {
  claim every cited in result { results.has(cited) }
  claim result.any(cited => cited.is_between(one, other))
    or Notebook(set_count, result).verdict(one, other)
      == Notebook(set_count, results).verdict(one, other)

  if results.first_where(seen => seen.is_between(one, other)) is some(direct) { return [direct] }

  // Try leaving out long runs of results first, since most of a full notebook is beside the point.
  verdict = Notebook(set_count, results).verdict(one, other)
  var kept: List<Result> = results, run = results.size
  while run > 0 {
    var start = 0
    while start < kept.size {
      rest = kept[..start] + kept[min(start + run, kept.size)..]
      if Notebook(set_count, rest).verdict(one, other) == verdict {
        kept = rest
      } else {
        start += run
      }
    }

    run /= 2
  }

  kept
}

pub fn Result.is_between(self, one: Size, other: Size) -> Bool {
  (@one == one and @other == other) or (@one == other and @other == one)
}
