// What can be worked out about one mating gene from clues that say "these two spores have the same
// version" or "these two differ". The code never sees a version. The claims do: they range over
// every list of versions that the spores might have, with one entry for each spore.
//
// Spores are numbered in sets of sisters, so 0 to 3 are sisters, and so are 4 to 7.

pub data Clue { one: Size, other: Size, is_same: Bool }

pub type Likeness {
  // Spores that are known to have the same version have the same leader, which is one of them.
  leaders: List<Size>,
  differences: List<(Size, Size)> = [],
}

pub spec fn holds(clue: Clue, versions: [Int]) -> Bool {
  clue.is_same == (versions.get(clue.one) == versions.get(clue.other))
}

// Whether four sisters are two with one version, and two with another.
pub spec fn is_two_pairs(w: Int?, x: Int?, y: Int?, z: Int?) -> Bool {
  (w == x and y == z and w != y) or (w == y and x == z and w != x) or (w == z and x == y and w != x)
}

pub spec fn is_set_paired(versions: [Int], set: Int) -> Bool {
  is_two_pairs(
    versions.get(4 * set),
    versions.get(4 * set + 1),
    versions.get(4 * set + 2),
    versions.get(4 * set + 3),
  )
}

// Whether the spores could have these versions, for all that the clues say.
pub spec fn is_possible(versions: [Int], set_count: Int, clues: [Clue]) -> Bool {
  (every set in 0..set_count { is_set_paired(versions, set) })
    and (every clue in clues { holds(clue, versions) })
}

pub spec fn Likeness.is_true_of(self, versions: [Int]) -> Bool {
  (every spore in 0..@leaders.size { versions.get(spore) == versions.get(@leaders[spore]) })
    and (every pair in @differences { versions.get(pair.0) != versions.get(pair.1) })
}

pub fn deduce(set_count: Size, clues: [Clue]) -> Likeness {
  claim every versions: List<Int> {
    if is_possible(versions, set_count, clues) { result.is_true_of(versions) }
  }

  var known = Likeness { leaders: List.filled_by(4 * set_count, spore => spore) }
  for clue in clues { known.learn(clue) }

  // What's learned about one set of sisters can settle another, so go round until nothing is new.
  var has_learned = true
  while has_learned {
    // Each round adds only what's true of every list of versions that the clues allow.
    invariant every versions: List<Int> {
      if is_possible(versions, set_count, clues) { known.is_true_of(versions) }
    }

    has_learned = false
    for set in 0..set_count {
      if known.news_of_set(set) is some(clue) {
        known.learn(clue)
        has_learned = true
      }
    }
  }

  known
}

// Whether two spores have the same version, or none if that isn't known.
pub fn Likeness.is_same(self, one: Size, other: Size) -> Bool? {
  claim every versions: List<Int> {
    if @is_true_of(versions) and result is some(is_same) {
      is_same == (versions.get(one) == versions.get(other))
    }
  }

  claim (result == some(true)) == (@leaders[one] == @leaders[other])
  claim (result is none) == (@leaders[one] != @leaders[other] and not @sets_apart(one, other))

  (left, right) = (@leaders[one], @leaders[other])
  if left == right { return true }
  for (x, y) in @differences {
    if @leaders[x] == left and @leaders[y] == right { return false }
    if @leaders[x] == right and @leaders[y] == left { return false }
  }

  none
}

spec fn Likeness.sets_apart(self, one: Size, other: Size) -> Bool {
  any pair in @differences {
    (@leaders.get(pair.0) == @leaders.get(one) and @leaders.get(pair.1) == @leaders.get(other))
      or (@leaders.get(pair.0) == @leaders.get(other) and @leaders.get(pair.1) == @leaders.get(one))
  }
}

// Just what bears on one spore, which is quicker to ask about each of its partners.
pub fn Likeness.about(self, one: Size) -> Likeness {
  claim result.leaders == @leaders
  claim every other in 0..@leaders.size {
    if result.is_same(one, other) returns ours and @is_same(one, other) returns theirs {
      ours == theirs
    }
  }

  leader = @leaders[one]
  Likeness {
    leaders: @leaders,
    differences: @differences.filter(((x, y)) => @leaders[x] == leader or @leaders[y] == leader),
  }
}

fn Likeness.learn(edit self, clue: Clue) {
  claim every versions: List<Int> {
    if (old self).is_true_of(versions) and holds(clue, versions) { @is_true_of(versions) }
  }

  if clue.is_same {
    (kept, replaced) = (@leaders[clue.one], @leaders[clue.other])
    @leaders = @leaders.map(leader => if leader == replaced { kept } else { leader })
  } else {
    @differences.push((clue.one, clue.other))
  }
}

// Something new about one of the six pairs in a set of sisters.
fn Likeness.news_of_set(self, set: Size) -> Clue? {
  claim every versions: List<Int> {
    if @is_true_of(versions) and is_set_paired(versions, set) and result is some(clue) {
      holds(clue, versions)
    }
  }

  (w, x, y, z) = (4 * set, 4 * set + 1, 4 * set + 2, 4 * set + 3)
  @news_of_pair(w, x, y, z)
    else @news_of_pair(w, y, x, z)
    else @news_of_pair(w, z, x, y)
    else @news_of_pair(x, y, w, z)
    else @news_of_pair(x, z, w, y)
    else @news_of_pair(y, z, w, x)
}

// Something new about two sisters, from what's known of the third and the fourth.
fn Likeness.news_of_pair(self, one: Size, other: Size, third: Size, fourth: Size) -> Clue? {
  claim every versions: List<Int> {
    if @is_true_of(versions)
        and is_two_pairs(
          versions.get(one),
          versions.get(other),
          versions.get(third),
          versions.get(fourth),
        )
        and result is some(clue) {
      holds(clue, versions)
    }
  }

  if @is_same(one, other) is not none { return none }

  // Two sisters match exactly when the other two do.
  if @is_same(third, fourth) is some(is_same) { return Clue { one, other, is_same } }

  // Each spore matches just one of its three sisters.
  match (@is_same(one, third), @is_same(one, fourth)) {
    (some(true), _) | (_, some(true)) => Clue { one, other, is_same: false }
    (some(false), some(false)) => Clue { one, other, is_same: true }
    else => none
  }
}
