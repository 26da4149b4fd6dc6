import ./genes { Couple, Deal, Genome }

fn saw(one: Size, other: Size, reaction: Reaction) -> Result {
  Result { one, other, reaction, day: 1 }
}

test "an empty notebook leaves every pairing open, even between sisters" {
  (one, other) = (each(0..8), each(0..8))
  if one != other { expect Notebook(2, []).verdict(one, other) == :open }
}

test "a result settles its own pairing, both ways round" {
  (reaction, verdict) = each(
    (Reaction.joined, Verdict.sure),
    (Reaction.thinned, Verdict.same_a),
    (Reaction.walled, Verdict.same_b),
    (Reaction.mingled, Verdict.same_both),
  )
  notebook = Notebook(2, [saw(0, 5, reaction)])
  expect notebook.verdict(0, 5) == verdict and notebook.verdict(5, 0) == verdict
  expect notebook.verdict(0, 4) == :open
}

test "two spores that share a gene with a third share it with each other" {
  expect Notebook(3, [saw(0, 4, :thinned), saw(4, 8, :thinned)]).verdict(0, 8) == :same_a
  expect Notebook(3, [saw(0, 4, :thinned), saw(4, 8, :walled)]).verdict(0, 8) == :sure
  expect Notebook(3, [saw(0, 4, :joined), saw(4, 8, :joined)]).verdict(0, 8) == :open
}

test "what two sisters do, the other two do as well" {
  notebook = Notebook(1, [saw(0, 2, :walled)])
  expect notebook.verdict(1, 3) == :same_b
  expect notebook.verdict(0, 1) == :open
}

test "a spore that joins two of its sisters is the twin of the third" {
  expect Notebook(1, [saw(0, 1, :joined), saw(0, 2, :joined)]).verdict(0, 3) == :same_both
}

test "the evidence leaves out the results that don't matter" {
  results = [
    saw(1, 9, :joined), saw(0, 4, :thinned), saw(2, 6, :walled), saw(4, 8, :thinned),
    saw(3, 7, :joined),
  ]
  expect evidence(3, results, 0, 8) == [saw(0, 4, :thinned), saw(4, 8, :thinned)]
  expect evidence(3, results, 6, 2) == [saw(2, 6, :walled)]
}

const couple = Couple(
  Genome { mating_a: 1, mating_b: 1, pigment: :soot, drip: :runs },
  Genome { mating_a: 2, mating_b: 2, pigment: :soot, drip: :runs },
)

test "verdicts on real spores are right, and their evidence is enough" (
  deals: [Deal; 3],
  pairs: List<(u8, u8)>,
  asked: (u8, u8),
) {
  var spores = List<Genome>()
  for deal in deals { spores.extend(couple.shed(deal)) }
  results = pairs.map(
    ((x, y)) => saw(x % 12, y % 12, genes.reaction_between(spores[x % 12], spores[y % 12]))
  )
  (one, other) = (Int(asked.0 % 12), Int(asked.1 % 12))

  verdict = Notebook(3, results).verdict(one, other)
  if verdict != :open {
    expect genes.can_fruit(spores[one], spores[other]) == (verdict == :sure)
  }

  if results.any(seen => seen.is_between(one, other)) { expect verdict != :open }

  expect Notebook(3, results).about(one).verdict(one, other) == verdict

  cited = evidence(3, results, one, other)
  expect cited.all(seen => results.has(seen))
  expect Notebook(3, cited).verdict(one, other) == verdict
}
