// A dish of straw. While it's damp, each colony spreads as a circle, and keeps whatever straw it
// reaches first. Positions are measured from the middle of the dish.
import json { Json }
import ./album { Album }
import ./clock { ticks_per_hour }
import ./genes { Reaction }
import ./geometry { Circle, Point }

pub const radius = 100.0
pub const most_colonies = 4
pub const growth_per_tick = 0.2
pub const damp_ticks = 9 * ticks_per_hour
pub const ripening_ticks = 4 * ticks_per_hour

// A spore needs this much bare straw between it and any colony.
const elbow_room = 16.0

pub data Colony { spore: Size, at: Point, sown_at: Size }

// A cap's stages, with the ticks that it has spent in those that take a set time.
pub type Cap = growing(Size) | ripe | melting(Size) | ink | collected

// Where the colonies of two spores first touched, and what came of it.
pub data Meeting {
  one: Size,
  other: Size,
  at: Point,
  reaction: Reaction,
  cap: Cap?,
  // A garden that was saved without this has a result for each of its meetings.
  is_seen: Bool = true,
}

pub table Refusal | message: Str {
  full            | "A dish has room for four colonies."
  already_sown    | "That spore is already in this dish. Pick another to be its partner."
  off_the_straw   | "Sow the spore on the straw."
  crowded         | "A spore needs some bare straw around it."
}

pub type Dish {
  pub readonly colonies: List<Colony> = [],
  pub readonly meetings: List<Meeting> = [],
  // The ticks that the dish has spent damp, and those that are left before it dries.
  pub readonly age: Size = 0,
  pub readonly moisture: Size = 0,
}
  // A cap stands wherever two colonies have joined, and nowhere else.
  claim every meeting in @meetings { (meeting.cap is not none) == (meeting.reaction == :joined) }
  claim every pub method except [tick, see] { identical(@meetings, old @meetings) }

pub Colony is Json
pub Cap is Json
pub Meeting is Json
pub Dish is Json

pub fn Dish.new() -> Dish { Dish {} }

// Whether every colony is of one of the album's spores, and every meeting shows what their genes
// call for.
pub spec fn Dish.is_true_to(self, album: Album) -> Bool {
  @colonies.all(colony => colony.spore < album.spore_count())
    and @meetings.all(meeting => album.would_react(meeting.one, meeting.other, meeting.reaction))
}

pub fn Colony.front(self, age: Int) -> Circle {
  Circle { center: @at, radius: F64(age - @sown_at) * growth_per_tick }
}

pub fn Dish.has_spore(self, spore: Size) -> Bool { @colonies.any(colony => colony.spore == spore) }

pub fn Dish.refusal(self, spore: Size, at: Point) -> Refusal? {
  if @colonies.size >= most_colonies { return :full }
  if @has_spore(spore) { return :already_sown }
  if not (at.length() <= radius - 4.0) { return :off_the_straw }
  if @is_bare_around(at) { none } else { :crowded }
}

fn Dish.is_bare_around(self, at: Point) -> Bool {
  @colonies.all(colony => at.distance_to(colony.at) >= colony.front(@age).radius + elbow_room)
}

pub fn Dish.sow(edit self, spore: Size, at: Point) {
  if @refusal(spore, at) is some(refusal) { fail refusal }
  @colonies.push(Colony { spore, at, sown_at: @age })
}

// A place to sow for someone who doesn't choose one. The first four make a diamond, in which five
// of the six pairs meet, and the rest go round the rim, where straw stays bare longest.
pub fn Dish.good_spot(self) -> Point {
  var spots: List<Point> = [
    Point(-14.0, 40.0), Point(14.0, -40.0), Point(-70.0, -24.0), Point(70.0, 24.0),
  ]
  for step in 0..63 { spots.push(Point {}.moved(F64(step) / 10.0, radius - 6.0)) }
  spots.first_where(spot => @is_bare_around(spot)) else spots[0]
}

pub fn Dish.has_room(self) -> Bool {
  @colonies.size < most_colonies and @is_bare_around(@good_spot())
}

pub fn Dish.mist(edit self) {
  if not @colonies.is_empty() { @moisture = damp_ticks }
}

// The points where two colonies' fronts are touching when the dish has this age. There are none if
// the glass or a third colony is in the way.
pub fn Dish.contacts(self, one: Colony, other: Colony, age: Int) -> List<Point> {
  claim if not result.is_empty() { reach_each_other(one, other, age) }

  one.front(age).crossings(other.front(age)).filter(point => {
    point.length() < radius and @colonies.all(third => {
      third.spore == one.spore
        or third.spore == other.spore
        or point.distance_to(third.at) > third.front(age).radius
    })
  })
}

pub fn Dish.meeting_of(self, one: Size, other: Size) -> Meeting? {
  @meetings.first_where(meeting => meeting.is_between(one, other))
}

pub fn Meeting.is_between(self, one: Size, other: Size) -> Bool {
  (@one == one and @other == other) or (@one == other and @other == one)
}

pub fn Dish.unseen_count(self) -> Int { @meetings.count(meeting => not meeting.is_seen) }

pub fn Dish.see(edit self, index: Size) { @meetings[index].is_seen = true }

spec fn Dish.holds(self, colony: Colony) -> Bool {
  any it in @colonies { identical(it, colony) }
}

fn Dish.strangers(self) -> List<(Colony, Colony)> {
  claim every pair in result { @holds(pair.0) and @holds(pair.1) }

  var pairs = List<(Colony, Colony)>()
  for index, later in @colonies {
    for earlier in @colonies[..index] {
      if @meeting_of(earlier.spore, later.spore) is none { pairs.push((earlier, later)) }
    }
  }

  pairs
}

// Whether keeping the dish damp would raise a cap, or bring any more colonies together.
pub fn Dish.has_growing_to_do(self) -> Bool {
  if @meetings.any(meeting => meeting.cap is some(:growing(_))) { return true }
  for (one, other) in @strangers() {
    var age = @age + 1
    while one.front(age).radius < 2.0 * radius {
      if not @contacts(one, other, age).is_empty() { return true }
      age += 1
    }
  }

  false
}

// Whether a cap needs nothing more than time to reach the album.
pub fn Dish.has_ink_coming(self) -> Bool {
  @meetings.any(meeting => meeting.cap is some(:ripe | :melting(_) | :ink))
}

pub fn Dish.has_caps_to_lose(self) -> Bool {
  @meetings.any(meeting => meeting.cap is some(cap) and cap is not :collected)
}

// Whether the dish has nothing more to give. An unseen meeting still has its result to give, and
// that goes for any outcome, so the answer doesn't tell how it went.
pub fn Dish.is_finished(self) -> Bool {
  if @colonies.is_empty() or (@colonies.size == 1 and @has_room()) { return false }
  @unseen_count() == 0 and not @has_caps_to_lose() and not @has_growing_to_do()
}

// Whether the dish has kept its colonies and meetings, and any new meeting is of two that touch,
// and has yet to be seen.
pub spec fn Dish.follows(self, before: Dish) -> Bool {
  identical(@colonies, before.colonies)
    and @meetings.size >= before.meetings.size
    and every index, meeting in @meetings {
      if before.meetings.get(index) is some(was) {
        (meeting.one, meeting.other, meeting.reaction) == (was.one, was.other, was.reaction)
          and meeting.is_seen == was.is_seen
      } else {
        @are_touching(meeting.one, meeting.other) and not meeting.is_seen
      }
    }
}

spec fn Dish.are_touching(self, one: Size, other: Size) -> Bool {
  any first in @colonies {
    any second in @colonies {
      first.spore == one and second.spore == other and reach_each_other(first, second, @age)
    }
  }
}

fn reach_each_other(one: Colony, other: Colony, age: Int) -> Bool {
  not (one.at.distance_to(other.at) > one.front(age).radius + other.front(age).radius)
}

pub fn Dish.tick(edit self, album: Album, time: Size) {
  claim if (old self).is_true_to(album) { @is_true_to(album) }
  claim @follows(old self)

  is_damp = @moisture > 0
  @meetings = @meetings.map(meeting => Meeting {
    ..meeting,
    cap: meeting.cap.map(cap => cap.next(is_damp, time)),
  })

  if is_damp {
    @moisture -= 1
    @age += 1
    @note_meetings(album)
  }
}

fn Dish.note_meetings(edit self, album: Album) {
  claim if (old self).is_true_to(album) { @is_true_to(album) }
  claim @follows(old self)

  // The album has no say in who meets, or in anything else but what comes of it.
  claim @meetings.size == old @meetings.size + (old self).first_touches().size
  claim if (old self).first_touches().is_empty() { identical(self, old self) }

  for (one, other, at) in @first_touches() {
    reaction = genes.reaction_between(album.genome(one), album.genome(other))
    cap: Cap? = if reaction == :joined { :growing(0) } else { none }
    @meetings.push(Meeting { one, other, at, reaction, cap, is_seen: false })
  }
}

// The pairs of spores whose colonies touch now and haven't met before, and where they touch.
fn Dish.first_touches(self) -> List<(Size, Size, Point)> {
  claim every touch in result { @are_touching(touch.0, touch.1) }

  var touches = List<(Size, Size, Point)>()
  for (one, other) in @strangers() {
    at = @contacts(one, other, @age).first() else continue
    touches.push((one.spore, other.spore, at))
  }

  touches
}

// A cap needs damp straw to grow, but once it's ripe it dissolves by itself.
fn Cap.next(self, is_damp: Bool, time: Size) -> Cap {
  match self {
    :growing(_) if not is_damp => self
    :growing(ticks) => if ticks + 1 < ripening_ticks { :growing(ticks + 1) } else { :ripe }
    :ripe => if clock.can_start_melting(time) { :melting(0) } else { :ripe }
    :melting(ticks) => if ticks + 1 < clock.melting_ticks { :melting(ticks + 1) } else { :ink }
    :ink => if clock.is_dawn(time) { :collected } else { :ink }
    :collected => :collected
  }
}

// Genes decide only what colonies do once they meet. Until then, a dish grows just as it would with
// any other album.
pub proof fn growth_keeps_secret(dish: Dish, album: Album, twin: Album, time: Size) {
  claim if ticked(dish, album, time) returns ours and ticked(dish, twin, time) returns theirs {
    ours.meetings.size == theirs.meetings.size
      and if ours.meetings.size == dish.meetings.size { identical(ours, theirs) }
  }
}

fn ticked(take dish: Dish, album: Album, time: Size) -> Dish {
  dish.tick(album, time)
  dish
}
