import ../helpers { known_garden, plant, watch }
import ./geometry { Point }

test "the guide leads from the first spore to the first ink" {
  var garden = known_garden()
  expect advice(garden, none) == "Pick a spore from the tray below, and find it a partner."
  expect advice(garden, 0) == "Choose a place on the straw for Barn 1."
  garden.sow(1, 0, Point(-20.0, 0.0))
  expect advice(garden, 0) == "Now pick a partner for Barn 1 from the tray."
  expect advice(garden, 7) == "Sow Hedge 4 near Barn 1, in dish 2."
  garden.sow(1, 7, Point(20.0, 0.0))
  expect advice(garden, 7) == "Mist dish 2. Nothing grows on dry straw."

  garden.mist(1)
  var said = List<Text>()
  while garden.is_busy() {
    if not said.has(advice(garden, 7)) { said.push(advice(garden, 7)) }
    watch(edit garden)
  }

  expect said == [
    "Watch where the threads meet. A golden seam is a match.",
    "A match! The caps will dissolve after dark.",
    "The caps are turning to ink. It will be ready at dawn.",
  ]
}

test "after a failed pairing, the guide suggests another" {
  var garden = known_garden()
  plant(edit garden, "Barn 1", "Barn 2")
  while garden.is_busy() { watch(edit garden) }
  expect advice(garden, 1) == "They only touched, and the notebook knows why. Try another pair."
}

test "a colony that fills its dish alone isn't said to have touched another" {
  var garden = known_garden()
  garden.sow(0, 0, garden.dishes[0].good_spot())
  for _ in 0..3 {
    garden.mist(0)
    while garden.is_busy() { watch(edit garden) }
  }

  expect advice(garden, 0) == "Barn 1 has left no room for a partner. Clear dish 1."
  expect wording.condition(garden.dishes[0]).caption == "No room for a partner"
}

test "a dish's caption doesn't rule out a pair that never met" {
  // Only the last two would fruit, and the Sow button puts those out of each other's reach.
  var garden = known_garden()
  for spore in [5, 9, 0, 7] { garden.sow(0, spore, garden.dishes[0].good_spot()) }
  garden.mist(0)
  while garden.is_busy() { watch(edit garden) }
  expect garden.results.size == 5
  expect wording.condition(garden.dishes[0]).caption == "Those that met only touched"
}

// Sown by the button, a matching pair's cap outlasts one misting, so only that dish gets thirsty.
test "until a meeting is seen, the guide says the same whatever came of it" {
  var garden = known_garden()
  for spore in [0, each(1, 2, 3, 4)] { garden.sow(2, spore, garden.dishes[2].good_spot()) }
  garden.mist(2)
  while garden.unseen_count() == 0 { garden.tick() }
  for _ in 0..2 {
    while garden.is_busy() {
      garden.tick()
      expect advice(garden, 0) == "Threads have met in dish 3. Have a look."
    }

    garden.mist(2)
  }
}
