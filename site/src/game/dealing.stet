// Deals each new set of spores at random. Nothing here is pub, so no view can deal one.
import ../rules/garden { Garden }
import ../rules/genes { Deal, Split }

internal fn new_garden() -> Garden {
  var fresh = Garden()
  for strain in 0..fresh.album.strains.size { deal_spores(edit fresh, strain) }
  fresh
}

internal fn deal_spores(edit tended: Garden, strain: Size) {
  claim before Garden.take_spores(_, _, deal) { last random_deal returned deal }

  tended.take_spores(strain, random_deal())
}

fn random_deal() -> Deal {
  // Each gene's split is a draw of its own, from all six.
  claim random_split.calls.size == 4
  claim random_split.calls.map(call => call.result)
    == [some(result.mating_a), some(result.mating_b), some(result.pigment), some(result.drip)]

  Deal {
    mating_a: random_split(),
    mating_b: random_split(),
    pigment: random_split(),
    drip: random_split(),
  }
}

fn random_split() -> Split {
  claim Random.below.calls.size == 1 and Random.below(6) returned Int(result)

  Split.all[Random.below(Split.all.size)]
}
