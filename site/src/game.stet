// The page's state, and everything that the player can do to it.
import page
import storage
import widgets/dialog
import widgets/toasts
import ./paint/glass
import ./rules/clock
import ./rules/garden { Garden }
import ./rules/genes { Deal, Split }
import ./rules/geometry { Point }
import ./rules/goals { Goal }
import ./rules/matchmaker { Stock }
import ./rules/notebook { Notebook }
import ./viewport

pub table Screen | label: Str {
  bench          | "Bench"
  album          | "Album"
  results        | "Results"
}

pub table Pace | label: Str | hours_per_second: F64 {
  paused       | "Pause"    | 0.0
  steady       | "Steady"   | 1.0
  fast         | "Fast"     | 4.0
}

// This has no spores, so it's never a garden that was played.
const nothing_saved = Garden()

live saved = storage.slot("garden", nothing_saved, on.outside_change: follow_other_tab())

// The garden ticks too often to save every change, so the page works on this copy.
pub var garden = @saved.found else new_garden()
pub var screen = Screen.bench
pub var pace = Pace.steady

// The name that this window's changes are counted under.
var author = page.uuid()

// The spore that's in the player's hand.
pub var picked: Size? = none

// The strains that arrived at dawn. The clock waits until the player has had a look at them.
pub var newcomers: List<Size> = []

// Spores and strains are known by numbers that mean nothing in another garden, so the screens start
// afresh each time that this goes up.
pub var replacements = 0

// The garden changes with every tick, but these parts of it seldom do.
pub live album = @garden.album
pub live results = @garden.results
pub live goal = @garden.goal
live displaced = @garden.displaced

pub live tray = garden.tray_order(@album.set_count(), @displaced)
pub live notebook = Notebook(@album.set_count(), @results)
pub live plan = @goal.map(goal => Stock(@album).plan(@notebook, goal))

type Behind {}

// Saves without counting a change, as suits what the clock or a look has done. A tab that was
// frozen may have missed another's saves, and mustn't write over them. It takes up the newer garden
// instead, and this returns false.
fn save_uncounted() -> Bool {
  (known, ours) = (copy @saved.value, copy @garden)
  @saved.change(newest => {
    if newest != known and newest != nothing_saved { fail Behind {} }
    newest = ours
  }) catch Behind(_) {
    @saved.read_again()
    follow_other_tab()
    return false
  }

  true
}

// Saves what the player has just done. It's counted first, so that they're told if another tab's
// garden takes its place, now or later. This returns false if one already has.
fn count_and_save() -> ignorable Bool {
  @garden.count_change(@author)
  save_uncounted()
}

// A press that was refused has no change to count, but it may have gone by a garden that's out of
// date. Saving is how a tab finds that out.
fn save_after_refusal() {
  if not save_uncounted() { report_undone(1) }
}

fn report_undone(changes: Int) {
  more = match changes {
    1 => ""
    2 => ", nor the change before it"
    else => ", nor the {changes - 1} changes before it"
  }

  toasts.show("Another tab has played on, so that wasn't done{more}. Here is its garden.")
}

task greet_visitor {
  if @saved.is_unreadable {
    warning = "Your saved garden couldn't be read, so this is a new one."
    toasts.show(warning, kind: :warning, duration: 0s)
  } else if @saved.found is none {
    // Otherwise a reload would deal the spores again.
    _ = save_uncounted()
  }
}

fn follow_other_tab() {
  // No change of the player's is dropped without a word.
  claim if (old @garden).changes.missing_from(@garden.changes) > 0 { toasts.show called }

  theirs = @saved.found else return
  undone = @garden.changes.missing_from(theirs.changes)
  if undone > 0 {
    report_undone(undone)

    // Otherwise the next change would get a lost one's number.
    @author = page.uuid()
  }

  if theirs.album.grew_from(@album) { @garden = theirs } else { replace_garden(theirs) }
}

fn replace_garden(take other: Garden) {
  @garden = other
  @replacements += 1
  @picked = none
  @newcomers = []
}

fn new_garden() -> Garden {
  var fresh = Garden()
  for strain in 0..fresh.album.strains.size { deal_spores(edit fresh, strain) }
  fresh
}

fn deal_spores(edit tended: Garden, strain: Size) {
  claim before Garden.take_spores(_, _, deal) { last random_deal returned deal }

  tended.take_spores(strain, random_deal())
}

fn random_deal() -> Deal {
  // Each gene's split is a draw of its own, from all six.
  claim random_split.calls.size == 4
  claim random_split.calls.map(call => call.result)
    == [some(result.mating_a), some(result.mating_b), some(result.pigment), some(result.drip)]

  Deal {
    mating_a: random_split(),
    mating_b: random_split(),
    pigment: random_split(),
    drip: random_split(),
  }
}

fn random_split() -> Split {
  claim Random.below.calls.size == 1 and Random.below(6) returned Int(result)

  Split.all[Random.below(Split.all.size)]
}

live is_at_bench = @screen == :bench and not clear.running and @newcomers.is_empty()
live is_running = @is_at_bench and @pace != :paused and @garden.is_busy()

// A window that has been held up gets a frame before it hears what others saved meanwhile. This
// lets it hear first, so that it doesn't save over them.
fn next_frame_once_caught_up() -> F64 {
  asked_at = Clock.monotonic()
  now = await Window.next_frame()
  if Clock.monotonic() - asked_at > 250ms { await sleep(1ms) }
  now
}

task keep_time {
  run while @is_running

  // This frame only starts the stopwatch. Nothing is ticked or saved on it, so it needn't catch up.
  var last_frame = await Window.next_frame(), ticks_due = 0.0
  loop {
    now = await next_frame_once_caught_up()

    // A hidden tab gets no frames, and the bench doesn't catch up on what nobody was watching.
    seconds = min(now - last_frame, 250.0) / 1000.0
    ticks_due += seconds * @pace.hours_per_second * F64(clock.ticks_per_hour)
    last_frame = now
    while ticks_due >= 1.0 and @is_running {
      tick()
      ticks_due -= 1.0
    }
  }
}

fn tick() {
  // The bench is the open screen, and no dialog covers it.
  proved require @screen == :bench and @newcomers.is_empty() and not clear.running

  (unseen_before, strains_before) = (@garden.unseen_count(), @album.strains.size)
  @garden.tick()
  have_met = @garden.unseen_count() > unseen_before
  for strain in strains_before..@album.strains.size { @newcomers.push(strain) }

  // A meeting that happens in view is never drawn as unseen, even for a frame.
  if have_met and @is_at_bench { _ = look() }

  is_on_the_hour = @garden.time % clock.ticks_per_hour == 0
  if is_on_the_hour or have_met or not @garden.is_busy() { _ = save_uncounted() }
}

// A spot or a name can come into view by a scroll, a pinch, a resize or a change in the layout, and
// checking each frame catches them all.
task keep_watch {
  run while (@is_at_bench or not @newcomers.is_empty()) and @garden.unseen_count() > 0

  loop {
    _ = await next_frame_once_caught_up()
    has_seen = if @is_at_bench { look() } else { read_parents() }
    if has_seen { _ = save_uncounted() }
  }
}

// Sees each unseen meeting whose spot is on the screen, and returns whether there was one.
fn look() -> Bool {
  // The bench is the open screen, and no dialog covers it.
  proved require @screen == :bench and @newcomers.is_empty() and not clear.running
  claim before Garden.see(_, place, index) { last is_on_screen(place, index) returned true }

  var has_seen = false
  for place, dish in copy @garden.dishes {
    for index, meeting in dish.meetings {
      if not meeting.is_seen and is_on_screen(place, index) {
        @garden.see(place, index)
        has_seen = true
      }
    }
  }

  has_seen
}

fn is_on_screen(place: Size, index: Size) -> Bool {
  (across, down) = glass.to_shares(@garden.dishes[place].meetings[index].at)
  viewport.shows(picture_id(place), across, down)
}

// The id of the canvas that a dish is drawn on.
pub fn picture_id(place: Size) -> HtmlName { "dish-{place + 1}" }

// Sees the join of each newcomer whose parents' names are on the screen, and returns whether any
// was unseen.
fn read_parents() -> Bool {
  claim before Garden.see_join(_, strain) { last are_parents_on_screen(strain) returned true }
  claim before Garden.see_join(_, strain) { (old @newcomers).has(strain) }

  unseen_before = @garden.unseen_count()
  for strain in copy @newcomers {
    if are_parents_on_screen(strain) { @garden.see_join(strain) }
  }

  @garden.unseen_count() < unseen_before
}

fn are_parents_on_screen(strain: Size) -> Bool { viewport.shows_words(parents_id(strain)) }

// The id of the words on a strain's card that name its parents.
pub fn parents_id(strain: Size) -> HtmlName { "parents-{strain}" }

pub fn turn_to(chosen: Screen) { @screen = chosen }

pub fn set_pace(chosen: Pace) {
  // Other windows have heard only of the last full hour.
  if chosen == :paused and @is_running { _ = save_uncounted() }
  @pace = chosen
}

pub fn pick(spore: Size) { @picked = spore }

pub fn set_goal(chosen: Goal?) {
  @garden.set_goal(chosen)
  count_and_save()
}

// Sows the spore in hand, in a good spot unless the player has chosen one.
pub fn sow(place: Size, at: Point? = none) {
  spore = @picked else {
    toasts.show("Pick a spore from the tray first.")
    return
  }

  spot = at else @garden.dishes[place].good_spot()
  @garden.sow(place, spore, spot) catch refusal {
    toasts.show(refusal.message)
    return save_after_refusal()
  }

  count_and_save()
}

// Returns the dish that they went in, if one was free.
pub fn sow_pair(one: Size, other: Size) -> Size? {
  place = @garden.sow_pair(one, other)
  if place is none {
    toasts.show("No dish is free.")
    save_after_refusal()
  } else {
    count_and_save()
  }

  place
}

pub fn mist(place: Size) {
  @garden.mist(place)
  count_and_save()
}

pub action clear(place: Size) {
  skip if running

  if @garden.dishes[place].has_caps_to_lose() {
    asked_about = (@replacements, copy @garden.dishes[place].colonies)
    detail = "Its caps haven't reached the album yet. Their ink is collected at dawn."
    if not await dialog.confirm(
      "Clear dish {place + 1}?",
      detail,
      accept: "Throw them out",
      is_destructive: true,
    ) {
      return
    }

    if (@replacements, @garden.dishes[place].colonies) != asked_about {
      toasts.show("Another tab has changed dish {place + 1}, so it wasn't cleared.")
      return
    }
  }

  @garden.clear(place)
  count_and_save()
}

pub fn take_spores(strain: Size) {
  deal_spores(edit @garden, strain)
  count_and_save()
}

// Takes another set from this one's strain, and gives it this one's place in the tray. Returns
// false if that wasn't done, because another tab had played on.
pub fn take_more(set: Size) -> Bool {
  deal_spores(edit @garden, @album.source_of(4 * set))
  @garden.displace(set)
  count_and_save()
}

pub fn greet_morning() { @newcomers = [] }

// Returns why the name was refused, if it was.
pub fn rename(strain: Size, name: Str) -> Text? {
  objection = @garden.rename(strain, name)
  if objection is none { count_and_save() } else { save_after_refusal() }
  objection
}

pub action start_over() {
  skip if running

  detail = "The album, the notebook and the dishes will all be emptied."
  if await dialog.confirm("Start over?", detail, accept: "Throw it all out", is_destructive: true) {
    var fresh = new_garden()
    fresh.keep_change_counts_of(@garden)
    replace_garden(fresh)
    @screen = :bench
    count_and_save()
  }
}
