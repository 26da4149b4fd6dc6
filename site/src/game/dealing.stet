// Deals each new set of spores at random. Nothing here is pub, so no view can deal one.
import ../rules/garden { Garden }
import ../rules/genes { Deal, Split }

internal fn new_garden() -> Garden {
  var fresh = Garden()
  for strain in 0..fresh.album.strains.size { deal_spores(edit fresh, strain) }
  fresh
}

// Returns the new set.
internal fn deal_spores(
  edit garden: Garden,
  strain: Size,
  in_place_of: Size? = none,
) -> ignorable Size {
  claim before Garden.take_spores(_, _, deal, _) { last random_deal returned deal }

  garden.take_spores(strain, random_deal(), in_place_of: in_place_of)
}

fn random_deal() -> Deal {
  // Each gene's split is a draw of its own, from all six.
  claim random_split.calls.size == 4
  claim random_split.calls.map(call => call.result)
    == [some(result.mating_a), some(result.mating_b), some(result.pigment), some(result.drip)]

  Deal {
    mating_a: random_split(),
    mating_b: random_split(),
    pigment: random_split(),
    drip: random_split(),
  }
}

fn random_split() -> Split {
  claim Random.below.calls.size == 1 and Random.below(6) returned Int(result)

  Split.all[Random.below(Split.all.size)]
}
