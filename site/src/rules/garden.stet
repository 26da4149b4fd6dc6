// The whole game as one value, which is what's saved: the dishes on the bench, the album, the
// results seen so far, the time, the goal, the tray's order and the count of each window's changes.
// Its rules say which meetings have been seen, and which dish a pair would go in.
import json { Json }
import ./album { Album, Strain }
import ./change_counts { ChangeCounts }
import ./clock
import ./dish { Dish, Meeting }
import ./genes { Deal }
import ./geometry { Point }
import ./goals { Goal }
import ./notebook { Guess, Notebook, Result }

pub const dish_count = 3

pub type Garden {
  pub readonly album: Album,
  pub readonly dishes: List<Dish>,
  pub readonly results: List<Result> = [],
  pub readonly time: Size = clock.start,
  pub readonly goal: Goal? = none,
  // For each set that a +4 took, the set whose place in the tray it was given.
  pub readonly displaced: Map<Size, Size> = Map(),
  pub readonly changes: ChangeCounts = ChangeCounts(),
}
  claim @dishes.size == dish_count
  // What each dish shows is what its spores' genes call for, and so is each result in the notebook.
  claim every dish in @dishes { dish.is_true_to(@album) }
  claim every seen in @results { @album.would_react(seen.one, seen.other, seen.reaction) }
  // Every meeting that has been seen has its result, and a result stays as it was written.
  // allow(slow-guard): three dishes have at most 18 meetings.
  claim every dish in @dishes {
    every meeting in dish.meetings {
      if meeting.is_seen { is_noted(meeting, @results) }
    }
  }
  claim every method {
    @results.size >= old @results.size and @results[..old @results.size] == old @results
  }
  // Only seeing a meeting writes a result. Time doesn't, and nor does anything else.
  claim every method except [see, see_join] { @results == old @results }
  // Only time makes a meeting, and only clearing its dish takes one away.
  claim every method except [tick, clear, sow_pair, see, see_join] {
    every place, dish in @dishes { identical(dish.meetings, (old @dishes)[place].meetings) }
  }
  claim every method except [take_spores] { @album.sets == old @album.sets }
  claim every method { @album.keeps_strains_of(old @album) }
  claim every method except [tick] { @album.strains.size == old @album.strains.size }
  // The goal stays until the player changes it, even once it's reached.
  claim every method except [set_goal] { @goal == old @goal }
  // Neither time nor a look can pass for a change of the player's, or hide one.
  claim every method except [count_change, keep_change_counts_of] {
    identical(@changes, old @changes)
  }

pub Garden is Json

pub fn Garden.new() -> Garden {
  claim result.results.is_empty() and every dish in result.dishes { dish.meetings.is_empty() }
  claim result.goal is none

  Garden { album: Album(), dishes: List.filled(dish_count, Dish()) }
}

// The player has just changed the garden, in this author's window.
pub fn Garden.count_change(edit self, author: Str) { @changes.add(author) }

// Starting over is one more change, and not the loss of those before it.
pub fn Garden.keep_change_counts_of(edit self, earlier: Garden) { @changes = earlier.changes }

// Returns the new set, which takes another's place in the tray if one is named.
pub fn Garden.take_spores(
  edit self,
  strain: Size,
  deal: Deal,
  in_place_of: Size? = none,
) -> ignorable Size {
  require in_place_of is none or (in_place_of is some(other) and other < @album.set_count())
  claim @album.sets == old @album.sets + [(old @album).set_dealt(strain, deal)]
  claim result == old @album.sets.size

  set = @album.take_spores(strain, deal)
  if in_place_of is some(other) { @displaced[set] = other }
  set
}

// The tray's sets. Each went in first, or else just before the one that it displaced.
pub fn tray_order(set_count: Size, displaced: Map<Size, Size>) -> List<Size> {
  // Every set is there, and just once.
  claim result.size == set_count and every set in 0..set_count { result.has(set) }

  var order = List<Size>()
  for set in 0..set_count {
    place = if displaced.get(set) is some(other) { order.find(other) else 0 } else { 0 }
    order.insert(place, set)
  }

  order
}

pub fn Garden.rename(edit self, strain: Size, name: Str) -> Text? { @album.rename(strain, name) }

pub fn Garden.set_goal(edit self, goal: Goal?) { @goal = goal }

pub fn Garden.sow(edit self, place: Size, spore: Size, at: Point) {
  require spore < @album.spore_count()

  @dishes[place].sow(spore, at)
}

// A dish that's free for a pair. It needs clearing unless it's bare.
pub data Vacancy { place: Size, needs_clearing: Bool }

// Where the next pair would go: the first bare dish, or else the first finished one.
pub fn Garden.vacancy(self) -> Vacancy? {
  claim match result {
    none => every dish in @dishes { not dish.colonies.is_empty() and not dish.is_finished() }
    some(Vacancy { place, needs_clearing: false }) => place < @dishes.size
      and @dishes[place].colonies.is_empty()
      and every dish in @dishes[..place] { not dish.colonies.is_empty() }
    some(Vacancy { place, needs_clearing: true }) => place < @dishes.size
      and @dishes[place].is_finished()
      and (every dish in @dishes { not dish.colonies.is_empty() })
      and every dish in @dishes[..place] { not dish.is_finished() }
  }

  if @dishes.find_where(dish => dish.colonies.is_empty()) is some(place) {
    return Vacancy { place, needs_clearing: false }
  }

  Vacancy { place: try @dishes.find_where(dish => dish.is_finished()), needs_clearing: true }
}

// Sows two spores in the vacant dish, and returns which that was, if there's one.
pub fn Garden.sow_pair(edit self, one: Size, other: Size) -> Size? {
  require one != other and one < @album.spore_count() and other < @album.spore_count()

  // Nothing changes but that dish. It starts afresh if it needs clearing, and isn't misted.
  spec named = (old self).vacancy()
  claim result == named?.place
  claim every index, dish in @dishes {
    if named is some(vacancy) and vacancy.place == index {
      was = (old @dishes)[index]
      dish.colonies.map(colony => colony.spore) == [one, other]
        and if vacancy.needs_clearing {
          dish.meetings.is_empty() and dish.age == 0 and dish.moisture == 0
        } else {
          identical(dish.meetings, was.meetings) and dish.moisture == was.moisture
        }
    } else {
      identical(dish, (old @dishes)[index])
    }
  }

  // No cap is thrown out, nor ink that hasn't been collected, nor a meeting that hasn't been seen,
  // and colonies that are still going to meet are left to do so.
  claim every index, was in old @dishes {
    every met in was.meetings {
      if met.cap is some(:growing(_) | :ripe | :melting(_) | :ink) or not met.is_seen {
        identical(@dishes[index].meetings, was.meetings)
      }
    }
  }

  claim every index, was in old @dishes {
    if not was.colonies.is_empty() and was.has_growing_to_do() { identical(@dishes[index], was) }
  }

  Vacancy { place, needs_clearing } = try @vacancy()
  if needs_clearing { @clear(place) }
  for count, spore in [one, other] {
    invariant @dishes[place].colonies.size == count
    invariant every at, colony in @dishes[place].colonies { colony.spore == [one, other][at] }

    @sow(place, spore, @dishes[place].good_spot()) catch _ { panic("a bare dish has room for two") }
  }

  place
}

// The dishes that both of these spores have been sown in.
pub fn Garden.places_of(self, one: Size, other: Size) -> List<Size> {
  claim every place, dish in @dishes {
    result.has(place)
      == ((any it in dish.colonies { it.spore == one })
        and (any it in dish.colonies { it.spore == other }))
  }

  List
    .filled_by(dish_count, place => Size(place))
    .filter(place => @dishes[place].has_spore(one) and @dishes[place].has_spore(other))
}

pub fn Garden.mist(edit self, place: Size) { @dishes[place].mist() }

pub fn Garden.clear(edit self, place: Size) {
  claim every index, dish in @dishes {
    if index == place { dish.meetings.is_empty() } else { identical(dish, (old @dishes)[index]) }
  }

  @dishes[place] = Dish()
}

// The clock waits whenever nothing would come of its running.
pub fn Garden.is_busy(self) -> Bool { @dishes.any(it => it.moisture > 0 or it.has_ink_coming()) }

pub fn Garden.tick(edit self) {
  claim every place, dish in @dishes { dish.follows((old @dishes)[place]) }

  // A strain is entered only when its parents' ink has been collected, and no such ink is left out.
  claim every id in old @album.strains.size..@album.strains.size {
    any dish in @dishes {
      any meeting in dish.meetings {
        meeting.cap is some(:collected) and is_child(@album.strains[id], meeting)
      }
    }
  }

  claim every dish in @dishes {
    every meeting in dish.meetings {
      if meeting.cap is some(:collected) {
        any strain in @album.strains { is_child(strain, meeting) }
      }
    }
  }

  @time += 1
  for edit dish in @dishes { dish.tick(@album, @time) }
  day = clock.day(@time)
  for dish in @dishes {
    for meeting in dish.meetings {
      // This has to be a pattern. In a browser, Stet 56 finds a growing cap `==` to a collected
      // one.
      if meeting.cap is some(:collected) { @album.enter(meeting.one, meeting.other, day) }
    }
  }
}

pub fn Garden.unseen_count(self) -> Int { @dishes.sum(dish => dish.unseen_count()) }

// The player has seen one of a dish's meetings.
pub fn Garden.see(edit self, place: Size, index: Size) {
  require place < @dishes.size and index < @dishes[place].meetings.size

  // A pair's result is written once, and is dated the day that it's seen.
  spec met = (old @dishes)[place].meetings[index]
  claim if is_noted(met, old @results) {
    @results == old @results
  } else {
    @results
      == old @results
        + [Result { one: met.one, other: met.other, reaction: met.reaction, day: clock.day(@time) }]
  }

  // That meeting is now seen, and the others are as they were.
  claim @time == old @time and identical(@album, old @album)
  claim every at, dish in @dishes {
    dish.meetings.size == (old @dishes)[at].meetings.size
      and every number, was in (old @dishes)[at].meetings {
        identical(dish.meetings[number], Meeting {
          ..was,
          is_seen: was.is_seen or (at == place and number == index),
        })
      }
  }

  Meeting { one, other, reaction, .. } = @dishes[place].meetings[index]
  if not @results.any(seen => seen.is_between(one, other)) {
    @results.push(Result { one, other, reaction, day: clock.day(@time) })
  }

  @dishes[place].see(index)
}

// The player has been shown a strain with its parents' names, and so has seen that they joined.
pub fn Garden.see_join(edit self, strain: Size) {
  require strain < @album.strains.size

  // Their meetings are now seen, and nothing is learned of any other pair.
  spec child = (old @album).strains[strain]
  claim every place, dish in @dishes {
    dish.meetings.size == (old @dishes)[place].meetings.size
      and every index, was in (old @dishes)[place].meetings {
        identical(dish.meetings[index], Meeting {
          ..was,
          is_seen: was.is_seen or is_child(child, was),
        })
      }
  }

  claim every seen in @results[old @results.size..] {
    child.parents is some((one, other)) and seen.is_between(one, other)
  }

  (one, other) = @album.strains[strain].parents else return
  for place in 0..dish_count {
    for index in 0..@dishes[place].meetings.size {
      invariant every at, dish in @dishes {
        every number, was in (old @dishes)[at].meetings {
          dish.meetings[number].is_seen
            == (was.is_seen
              or (is_child(child, was) and (at < place or (at == place and number < index))))
        }
      }

      if @dishes[place].meetings[index].is_between(one, other) { @see(place, index) }
    }
  }
}

spec fn is_child(strain: Strain, meeting: Meeting) -> Bool {
  strain.parents is some(pair)
    and (pair == (meeting.one, meeting.other) or pair == (meeting.other, meeting.one))
}

spec fn is_noted(meeting: Meeting, results: [Result]) -> Bool {
  any seen in results {
    (seen.one == meeting.one and seen.other == meeting.other)
      or (seen.one == meeting.other and seen.other == meeting.one)
  }
}

// The next pair would go in the same dish whatever the mating genes were, and however the meetings
// had gone in a dish that has an unseen one. Nor does it tell that dish from one that's still
// growing.
pub proof fn vacancy_waits_for_a_look(garden: Garden, twin: Garden) {
  require every place, dish in garden.dishes {
    identical(dish, twin.dishes[place])
      or (is_in_suspense(dish) and is_in_suspense(twin.dishes[place]))
  }

  claim if garden.vacancy() returns ours and twin.vacancy() returns theirs { ours == theirs }
}

spec fn is_in_suspense(dish: Dish) -> Bool {
  not dish.colonies.is_empty()
    and (dish.meetings.any(meeting => not meeting.is_seen) or dish.has_growing_to_do())
}

// The spores' real genes are among the guesses that fit the results. The notebook's verdicts hold
// under every such guess, so it never rules out a pair that would really have fruited.
pub proof fn truth_fits(garden: Garden, truth: Guess) {
  require every spore in 0..garden.album.spore_count() {
    truth.mating_a.get(spore) == garden.album.genome(spore).mating_a
      and truth.mating_b.get(spore) == garden.album.genome(spore).mating_b
  }

  claim truth.fits(garden.album.sets.size, garden.results)
}

// So a player who trusts the notebook never passes over a match, or waits on a hopeless pair.
pub proof fn notebook_is_right(garden: Garden, one: Size, other: Size) {
  require one < garden.album.spore_count() and other < garden.album.spore_count()

  require garden.album.spore_count() <= Size.max_items()  // No list can hold more.

  spec would_fruit = genes.can_fruit(garden.album.genome(one), garden.album.genome(other))
  claim if Notebook(garden.album.sets.size, garden.results) returns book
      and book.verdict(one, other) returns verdict {
    (if verdict.is_ruled_out { not would_fruit }) and (if verdict == :sure { would_fruit })
  }

  spores = range_list(0, garden.album.spore_count())
  truth_fits(garden, Guess {
    mating_a: spores.map(spore => garden.album.genome(spore).mating_a),
    mating_b: spores.map(spore => garden.album.genome(spore).mating_b),
  })
}
