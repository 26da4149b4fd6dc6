const blue = Genome { mating_a: 1, mating_b: 1, pigment: :woad, drip: :runs }
const red = Genome { mating_a: 2, mating_b: 3, pigment: :madder, drip: :beads }

expect reaction_between(blue, red) == :joined
expect reaction_between(blue, Genome { ..red, mating_a: 1 }) == :thinned
expect reaction_between(blue, Genome { ..red, mating_b: 1 }) == :walled
expect reaction_between(blue, Genome { ..red, mating_a: 1, mating_b: 1 }) == :mingled

test "each gene is dealt by its own split" {
  deal = Deal { mating_a: :front, mating_b: :even, pigment: :outer, drip: :back }
  expect Couple(blue, red).shed(deal) == [
    Genome { mating_a: 1, mating_b: 1, pigment: :woad, drip: :beads },
    Genome { mating_a: 1, mating_b: 3, pigment: :madder, drip: :beads },
    Genome { mating_a: 2, mating_b: 1, pigment: :madder, drip: :runs },
    Genome { mating_a: 2, mating_b: 3, pigment: :woad, drip: :runs },
  ]
}

test "three copies of one parent's version of any gene isn't a fair share" {
  couple = Couple(blue, red)
  expect couple.is_shared_by([blue, red, red, blue])
  odd_one = each(
    Genome { ..red, mating_a: 1 },
    Genome { ..red, mating_b: 1 },
    Genome { ..red, pigment: :woad },
    Genome { ..red, drip: :runs },
  )
  expect not couple.is_shared_by([blue, red, odd_one, blue])
}
