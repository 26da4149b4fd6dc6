import ../rules/genes { Gene, Genome }

// The first parent of every wild strain.
const plain = Genome { mating_a: 1, mating_b: 1, pigment: :soot, drip: :runs }

// The two sisters that have the plain version of a gene, in each of the garden's sets.
fn splits_of(planted: Garden, gene: Gene) -> List<List<Int>> {
  List.filled_by(planted.album.set_count(), set => {
    [0, 1, 2, 3].filter(
      place => planted.album.genome(4 * set + place).version(gene) == plain.version(gene)
    )
  })
}

test "no gene's split says anything about another's" {
  var planted = Garden()
  for _ in 0..3600 { deal_spores(edit planted, 0) }
  for index, gene in Gene.all {
    for earlier in Gene.all[..index] {
      (ours, theirs) = (splits_of(planted, gene), splits_of(planted, earlier))
      var counts = Map<(List<Int>, List<Int>), Int>()
      for set, split in ours { counts.get_or_insert((split, theirs[set]), 0) += 1 }

      // Each of the 36 ways should come up about 100 times, give or take 10.
      expect counts.size == 36 and counts.all((_, times) => 50 <= times <= 150)
    }
  }
}

test "a new garden's three sets are dealt separately" {
  gardens = List.filled_by(600, _ => new_garden())
  for gene in Gene.all {
    splits = gardens.map(fresh => splits_of(fresh, gene))
    for (one, other) in [(0, 1), (0, 2), (1, 2)] {
      expect Set.of(splits.map(sets => (sets[one], sets[other]))).size == 36
    }
  }
}
