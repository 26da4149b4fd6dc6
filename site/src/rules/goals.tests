import json
import ../helpers { every_goal, known_garden }
import ./garden { Garden }

test "an ink meets just three goals: itself, its shade and its pattern" {
  ink = Ink { shade: :damson, pattern: :catkins }
  expect every_goal().size == 120
  expect every_goal().filter(goal => goal.is_met_by(ink)).map(goal => goal.title())
    == ["Catkins", "Damson", "Damson Catkins"]
}

// A tab compares gardens to tell whether it has fallen behind.
test "a garden's goal is saved with it, and tells it from a garden with another goal or none" {
  var garden = known_garden()
  expect garden.goal is none and not json.encode(garden).contains("goal")
  for goal in every_goal() {
    before = copy garden
    garden.set_goal(goal)
    expect garden != before and json.decode<Garden>(json.encode(garden)).goal == goal
  }

  garden.set_goal(none)
  expect garden == known_garden()
}
