// The genetics of an ink cap: which spores can fruit together, and what their own spores inherit.
import json { Json }

pub type Pigment = soot | woad | madder | ochre
pub type Drip = runs | beads | spatter | feather

// A spore has one version of each of four genes. The player can see its pigment and its drip, but
// is never shown its two mating genes, whose versions are just numbers.
pub data Genome { mating_a: Int, mating_b: Int, pigment: Pigment, drip: Drip }

// The part of a genome that the page may show.
pub data Looks { pigment: Pigment, drip: Drip }

pub fn Genome.looks(self) -> Looks { Looks { pigment: @pigment, drip: @drip } }

pub fn can_fruit(one: Genome, other: Genome) -> Bool {
  one.mating_a != other.mating_a and one.mating_b != other.mating_b
}

// What two colonies do where they meet. As in real ink caps, there are three ways of merely
// touching, and each looks different, so a failed pairing still shows which gene was the same.
pub table Reaction | shares_a: Bool | shares_b: Bool {
  joined           | false          | false
  thinned          | true           | false
  walled           | false          | true
  mingled          | true           | true
}

pub fn reaction_between(one: Genome, other: Genome) -> Reaction {
  claim (result == :joined) == can_fruit(one, other)
  claim result.shares_a == (one.mating_a == other.mating_a)
  claim result.shares_b == (one.mating_b == other.mating_b)

  match (one.mating_a == other.mating_a, one.mating_b == other.mating_b) {
    (false, false) => :joined
    (true, false) => :thinned
    (false, true) => :walled
    (true, true) => :mingled
  }
}

// The two parents of a cap. There's no way to make one from spores that share a mating gene.
pub type Couple { pub readonly first: Genome, pub readonly second: Genome }
  claim @first.mating_a != @second.mating_a and @first.mating_b != @second.mating_b

pub fn Couple.new(first: Genome, second: Genome) -> Couple {
  proved require can_fruit(first, second)

  Couple { first, second }
}

// Four sister spores, which come from one cell of a cap.
pub type Sisters = [Genome; 4]

// Whether four versions are two of `first` and two of `second`. If both parents have the same
// version, that makes four of it.
pub fn is_two_of_each(versions: [Int; 4], first: Int, second: Int) -> Bool {
  expected = if first == second { 4 } else { 2 }
  copies(versions, first) == expected and copies(versions, second) == expected
}

fn copies(versions: [Int; 4], version: Int) -> Int {
  claim result == versions.count(other => other == version)

  Int(versions[0] == version)
    + Int(versions[1] == version)
    + Int(versions[2] == version)
    + Int(versions[3] == version)
}

pub type Gene = mating_a | mating_b | pigment | drip

pub fn Genome.version(self, gene: Gene) -> Int {
  match gene {
    :mating_a => @mating_a
    :mating_b => @mating_b
    :pigment => Int(@pigment)
    :drip => Int(@drip)
  }
}

// Whether the sisters carry exactly two copies of each parent's version of every gene.
pub fn Couple.is_shared_by(self, sisters: Sisters) -> Bool {
  Gene.all.all(gene => {
    versions = [
      sisters[0].version(gene),
      sisters[1].version(gene),
      sisters[2].version(gene),
      sisters[3].version(gene),
    ]
    is_two_of_each(versions, @first.version(gene), @second.version(gene))
  })
}

// The six ways to choose the two sisters that take a gene from the first parent.
pub table Split | one: Int | other: Int {
  front         | 0        | 1
  even          | 0        | 2
  outer         | 0        | 3
  inner         | 1        | 2
  odd           | 1        | 3
  back          | 2        | 3
}

spec fn Split.pick<T: Copy>(self, place: Int, first: T, second: T) -> T {
  if place == @one or place == @other { first } else { second }
}

// No split is listed twice, so a fair draw favors no pair of sisters.
claim every split: Split {
  0 <= split.one < split.other < 4
    and Split.all.count(it => it.one == split.one and it.other == split.other) == 1
}

// The luck of one set of sisters. Each gene is split by itself, so a spore's looks say nothing
// about its mating genes.
pub data Deal { mating_a: Split, mating_b: Split, pigment: Split, drip: Split }

pub fn Couple.shed(self, deal: Deal) -> Sisters {
  claim @is_shared_by(result)

  // Each gene goes by its own split, and by nothing else.
  claim every place in 0..4 {
    result[place] == Genome {
      mating_a: deal.mating_a.pick(place, @first.mating_a, @second.mating_a),
      mating_b: deal.mating_b.pick(place, @first.mating_b, @second.mating_b),
      pigment: deal.pigment.pick(place, @first.pigment, @second.pigment),
      drip: deal.drip.pick(place, @first.drip, @second.drip),
    }
  }

  [@spore(deal, 0), @spore(deal, 1), @spore(deal, 2), @spore(deal, 3)]
}

fn Couple.spore(self, deal: Deal, place: Int) -> Genome {
  Genome {
    mating_a: @giver(deal.mating_a, place).mating_a,
    mating_b: @giver(deal.mating_b, place).mating_b,
    pigment: @giver(deal.pigment, place).pigment,
    drip: @giver(deal.drip, place).drip,
  }
}

fn Couple.giver(self, split: Split, place: Int) -> Genome {
  if place == split.one or place == split.other { @first } else { @second }
}

// No family is a dead end: every spore can fruit with at least one of its own sisters.
pub proof fn has_a_match(couple: Couple, sisters: Sisters, place: Int) {
  require couple.is_shared_by(sisters) and 0 <= place < 4
  claim any other in 0..4 { can_fruit(sisters[place], sisters[other]) }
}

pub Pigment is Json
pub Drip is Json
pub Genome is Json
pub Reaction is Json
pub Couple is Json
