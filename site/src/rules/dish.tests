import random
import ./genes { Deal }
import ./wording

// Barn's four spores have the mating types A1 B1, A1 B2, A2 B1 and A2 B2.
fn barn() -> Album {
  var album = Album()
  album.take_spores(0, Deal { mating_a: :front, mating_b: :even, pigment: :front, drip: :front })
  album
}

// Sows each spore at its distance to the right of the middle.
fn sown(places: [(Size, F64)]) -> Dish {
  var dish = Dish()
  for (spore, x) in places { dish.sow(spore, Point(x, 0.0)) }
  dish
}

fn run(edit dish: Dish, from_hour: Int, to_hour: Int) {
  album = barn()
  for time in from_hour * ticks_per_hour..to_hour * ticks_per_hour { dish.tick(album, time + 1) }
}

test "nothing grows on dry straw, and one misting lasts nine hours" {
  var dish = sown([(0, -70.0), (3, 70.0)])
  run(edit dish, 0, 24)
  expect dish.age == 0
  dish.mist()
  run(edit dish, 0, 24)
  expect dish.age == 270 and dish.meetings.is_empty() and dish.has_growing_to_do()
}

test "two colonies meet halfway, and only a join has a cap" {
  (partner, reaction) = each((1, Reaction.thinned), (2, Reaction.walled), (3, Reaction.joined))
  var dish = sown([(0, -20.0), (partner, 60.0)])
  dish.mist()
  run(edit dish, 8, 17)
  [meeting] = dish.meetings else panic("they should meet once")
  expect meeting.at.distance_to(Point(20.0, 0.0)) < 5.0
  expect meeting.reaction == reaction and (meeting.cap is none) == (partner != 3)
}

test "a colony in between keeps two others apart" {
  var dish = sown([(0, -40.0), (1, 0.0), (3, 40.0)])
  for _ in 0..5 {
    dish.mist()
    run(edit dish, 8, 17)
    expect not dish.has_growing_to_do()
  }

  expect dish.meetings.map(meeting => (meeting.one, meeting.other)) == [(0, 1), (1, 3)]
}

test "a cap stalls when dry, ripens when misted, and dissolves overnight" {
  var dish = sown([(0, -40.0), (3, 40.0)])
  dish.mist()
  run(edit dish, 8, 32)
  expect dish.meetings[0].cap == some(:growing(70))
  dish.mist()
  run(edit dish, 8, 20)
  expect dish.meetings[0].cap == some(:ripe)
  run(edit dish, 20, 22)
  expect dish.meetings[0].cap == some(:melting(30))
  run(edit dish, 22, 29)
  expect dish.meetings[0].cap == some(:ink)
  run(edit dish, 29, 30)
  expect dish.meetings[0].cap == some(:collected)
}

test "a cap that ripens just before dawn waits for the next night" {
  var dish = sown([(0, -12.0), (3, 12.0)])
  dish.mist()
  run(edit dish, 21, 44)
  expect dish.meetings[0].cap == some(:ripe)
}

test "a spore is refused where it couldn't grow" {
  var dish = sown([(0, 0.0)])
  expect dish.sow(0, Point(50.0, 0.0)) fails Refusal.already_sown
  expect dish.sow(1, Point(80.0, 80.0)) fails Refusal.off_the_straw
  expect dish.sow(1, Point(F64.nan(), 0.0)) fails Refusal.off_the_straw
  expect dish.sow(1, Point(10.0, 0.0)) fails Refusal.crowded
  dish.mist()
  run(edit dish, 8, 17)
  expect dish.sow(1, Point(60.0, 0.0)) fails Refusal.crowded
  for spore in 1..4 { dish.sow(spore, dish.good_spot()) }
  expect dish.sow(4, Point(0.0, -90.0)) fails Refusal.full
}

test "in the good spots, five of the six pairs meet" {
  var dish = Dish()
  for spore in 0..4 { dish.sow(spore, dish.good_spot()) }
  dish.mist()
  run(edit dish, 8, 17)
  expect dish.meetings.size == 5

  // The caps need a second misting, and the sixth pair never meets.
  dish.mist()
  run(edit dish, 8, 17)
  expect dish.meetings.size == 5 and not dish.has_growing_to_do()
}

test "two colonies alone always meet, wherever and whenever they're sown" (
  x: i8,
  y: i8,
  u: i8,
  v: i8,
  delay: u8,
) {
  var dish = Dish()
  dish.sow(0, Point(F64(x), F64(y))) catch _ { return }
  dish.mist()
  run(edit dish, 0, delay % 9)
  dish.sow(1, Point(F64(u), F64(v))) catch _ { return }
  for _ in 0..3 {
    dish.mist()
    run(edit dish, 8, 17)
  }

  expect dish.meetings.size == 1
}

fn see_all(edit dish: Dish) {
  for index in 0..dish.meetings.size { dish.see(index) }
}

test "a dish isn't finished until its meeting has been seen, whatever came of it" {
  var dish = sown([(0, -20.0), (each(1, 2, 3), 20.0)])
  dish.mist()
  run(edit dish, 8, 32)
  expect wording.condition(dish) is :spent | :harvested and not dish.is_finished()
  see_all(edit dish)
  expect dish.is_finished()
}

test "a dish with a cap isn't finished until dawn" {
  var dish = sown([(0, -20.0), (3, 20.0)])
  dish.mist()
  for hour in 8..30 {
    expect not dish.is_finished()
    run(edit dish, hour, hour + 1)
    see_all(edit dish)
  }

  expect dish.is_finished()
}

test "a colony alone is finished once it has left no room for a partner" {
  var dish = sown([(0, 0.0)])
  for is_overgrown in [false, true] {
    dish.mist()
    run(edit dish, 8, 17)
    expect dish.is_finished() == is_overgrown
  }

  expect wording.condition(dish) == :overgrown and not Dish().is_finished()
}

test "wherever and whenever its spores were sown, nothing more comes of a finished dish" {
  var dish = Dish(), rng = random.new(each(0..300)), hour = 0
  while not dish.is_finished() {
    if rng.below(2) == 0 {
      at = Point {}.moved(rng.float() * 6.3, rng.float() * 96.0)
      dish.sow(rng.below(4), at) catch _ { continue }
    }

    dish.mist()
    run(edit dish, hour, hour + 1)
    see_all(edit dish)
    hour += 1
  }

  expect wording.condition(dish) is :harvested | :spent | :overgrown

  // In two more days, any colony could cross the whole dish.
  meetings = copy dish.meetings
  for later in hour..hour + 48 {
    dish.mist()
    run(edit dish, later, later + 1)
    expect dish.meetings == meetings and dish.is_finished()
  }
}
