// The family: every strain, and every spore that has been taken from one. Strains and spores are
// known by their positions, and are never removed.
//
// The fields that hold mating genes are private, so other files get them only from `Album.genome`,
// and app.stet says who may call that. `==` would compare them all the same, so a set of sisters
// doesn't leave this folder.
import json { Json }
import unicode
import ./genes { Couple, Deal, Genome, Looks, Sisters }
import ./inks { Ink }
import ./names

pub type Strain {
  pub readonly name: Text,
  couple: Couple,
  // The two spores that it grew from. A wild strain has none.
  pub readonly parents: (Size, Size)? = none,
  pub readonly generation: Size = 0,
  pub readonly day: Int = 1,
}

// Four sister spores, and the strain whose ink they came from.
pub type SporeSet { pub readonly strain: Size, sisters: Sisters }

pub type Album { pub readonly strains: List<Strain>, internal readonly sets: List<SporeSet> }
  // Each set carries exactly two copies of each parent's version of every gene.
  claim every set in @sets {
    set.strain < @strains.size and @strains[set.strain].couple.is_shared_by(set.sisters)
  }
  // A strain's genes are those of the two spores that the album names as its parents.
  claim every strain in @strains {
    if strain.parents is some((one, other)) {
      one < 4 * @sets.size
        and other < 4 * @sets.size
        and strain.couple.first == @sets[one / 4].sisters[one % 4]
        and strain.couple.second == @sets[other / 4].sisters[other % 4]
    }
  }
  // A spore never changes, so a result stays true of it.
  claim every method except [take_spores] { @sets == old @sets }
  // No strain is ever lost, or changes in anything but its name.
  claim every method { @keeps_strains_of(old self) }

pub Strain is Json
pub SporeSet is Json
pub Album is Json

// Each wild strain is half plain black ink, and half something rarer that can be bred out of it.
pub fn Album.new() -> Album {
  plain = Genome { mating_a: 1, mating_b: 1, pigment: :soot, drip: :runs }
  barn = Genome { mating_a: 2, mating_b: 2, pigment: :woad, drip: :feather }
  hedge = Genome { mating_a: 2, mating_b: 3, pigment: :madder, drip: :beads }
  stable = Genome { mating_a: 3, mating_b: 3, pigment: :ochre, drip: :spatter }
  Album {
    strains: [
      Strain { name: "Barn", couple: Couple(plain, barn) },
      Strain { name: "Hedge", couple: Couple(plain, hedge) },
      Strain { name: "Stable", couple: Couple(plain, stable) },
    ],
    sets: [],
  }
}

pub spec fn Album.keeps_strains_of(self, before: Album) -> Bool {
  @strains.size >= before.strains.size
    and every id, was in before.strains { Strain { ..@strains[id], name: was.name } == was }
}

pub fn Strain.ink(self) -> Ink { inks.ink_of(@couple.first.looks(), @couple.second.looks()) }

// Each strain's ink.
pub fn Album.inks(self) -> List<Ink> { @strains.map(strain => strain.ink()) }

pub fn Album.set_count(self) -> Size { @sets.size }

pub fn Album.spore_count(self) -> Int { 4 * @sets.size }

pub fn Album.genome(self, spore: Size) -> Genome { @sets[spore / 4].sisters[spore % 4] }

pub fn Album.looks_of(self, spore: Size) -> Looks { @genome(spore).looks() }

// Whether these are two of the album's spores, and this is what they do when they meet. Only
// claims can ask, and a saved garden is checked against those as it's read.
pub spec fn Album.would_react(self, one: Size, other: Size, reaction: genes.Reaction) -> Bool {
  one < @spore_count()
    and other < @spore_count()
    and reaction == genes.reaction_between(
      @sets[one / 4].sisters[one % 4],
      @sets[other / 4].sisters[other % 4],
    )
}

pub fn spores_in(set: Size) -> [Size; 4] { [4 * set, 4 * set + 1, 4 * set + 2, 4 * set + 3] }

// The strain that a set was taken from.
pub fn Album.source_of_set(self, set: Size) -> Size { @sets[set].strain }

pub fn Album.source_of(self, spore: Size) -> Size { @source_of_set(spore / 4) }

// Such as "Barn 6", for the second spore of the second set that was taken from Barn.
pub fn Album.spore_name(self, spore: Size) -> Text {
  "{@strains[@source_of(spore)].name} {@spore_number(spore)}"
}

pub fn Album.spore_number(self, spore: Size) -> Int {
  require spore < @spore_count()
  claim never panics

  earlier_sets = @sets[..spore / 4].count(set => set.strain == @source_of(spore))
  4 * earlier_sets + spore % 4 + 1
}

pub fn Album.spores_taken_from(self, strain: Size) -> Int {
  4 * @sets.count(set => set.strain == strain)
}

pub fn Album.child_of(self, one: Size, other: Size) -> Size? {
  @strains.find_where(
    strain => strain.parents == some((one, other)) or strain.parents == some((other, one))
  )
}

// Whether each of the earlier album's spores and strains is here too, under the same number.
pub fn Album.grew_from(self, earlier: Album) -> Bool {
  @sets.starts_with(earlier.sets)
    and @strains.map(it => it.parents).starts_with(earlier.strains.map(it => it.parents))
}

pub fn Album.last_generation(self) -> Int { @strains.map(strain => strain.generation).max() else 0 }

pub fn Album.parent_strains(self, strain: Size) -> List<Size> {
  (one, other) = @strains[strain].parents else return []
  [@source_of(one), @source_of(other)]
}

// A strain and all of its ancestors. Parents come before their children, so one pass finds them.
pub fn Album.descent_of(self, strain: Size) -> Set<Int> {
  var line = Set<Int>()
  line.add(strain)
  for id in reverse 0..@strains.size {
    if line.has(id) {
      for parent in @parent_strains(id) { line.add(parent) }
    }
  }

  line
}

pub spec fn Album.set_dealt(self, strain: Size, deal: Deal) -> SporeSet {
  require strain < @strains.size

  SporeSet { strain, sisters: @strains[strain].couple.shed(deal) }
}

// Returns the new set.
pub fn Album.take_spores(edit self, strain: Size, deal: Deal) -> ignorable Size {
  claim @sets == old @sets + [(old self).set_dealt(strain, deal)]
  claim result == old @sets.size

  @sets.push(SporeSet { strain, sisters: @strains[strain].couple.shed(deal) })
  @sets.size - 1
}

// Enters the strain that two spores have raised. The same two always raise the same strain, so it's
// entered only once.
pub fn Album.enter(edit self, one: Size, other: Size, day: Int) {
  require one < @spore_count() and other < @spore_count()
  proved require genes.can_fruit(@genome(one), @genome(other))

  if @child_of(one, other) is not none { return }
  latest = max(@strains[@source_of(one)].generation, @strains[@source_of(other)].generation)
  @strains.push(Strain {
    name: names.first_free(@strains.map(strain => strain.name)),
    couple: Couple(@genome(one), @genome(other)),
    parents: (one, other),
    generation: latest + 1,
    day,
  })
}

// Returns why the name was refused, if it was.
pub fn Album.rename(edit self, strain: Size, typed: Str) -> Text? {
  name = unicode.trim(typed)
  var others = @strains.map(other => other.name)
  _ = others.remove(strain)
  objection = names.objection(name, others)
  if objection is none { @strains[strain].name = name }
  objection
}

// Whether two albums are the same in everything but their mating genes.
pub spec fn Album.looks_like(self, twin: Album) -> Bool {
  @strains.size == twin.strains.size
    and @sets.size == twin.sets.size
    and (every id, strain in @strains { strain.looks_like(twin.strains[id]) })
    and (every index, set in @sets { set.looks_like(twin.sets[index]) })
}

pub spec fn Strain.looks_like(self, twin: Strain) -> Bool {
  (@name, @parents, @generation, @day) == (twin.name, twin.parents, twin.generation, twin.day)
    and look_alike(@couple.first, twin.couple.first)
    and look_alike(@couple.second, twin.couple.second)
}

spec fn SporeSet.looks_like(self, twin: SporeSet) -> Bool {
  @strain == twin.strain
    and every place in 0..4 { look_alike(@sisters[place], twin.sisters[place]) }
}

spec fn look_alike(one: Genome, other: Genome) -> Bool {
  one.pigment == other.pigment and one.drip == other.drip
}

// What the page is told of a spore doesn't depend on anyone's mating genes.
pub proof fn spore_keeps_secret(album: Album, twin: Album, spore: Size) {
  require album.looks_like(twin) and spore < album.spore_count()
  claim album.looks_of(spore) == twin.looks_of(spore)
  claim album.source_of(spore) == twin.source_of(spore)
  claim album.spore_number(spore) == twin.spore_number(spore)
  claim album.spore_name(spore) == twin.spore_name(spore)
}

// Nor does what it's told of a strain.
pub proof fn strain_keeps_secret(album: Album, twin: Album, strain: Size) {
  require album.looks_like(twin) and strain < album.strains.size
  claim album.strains[strain].ink() == twin.strains[strain].ink()
  claim album.spores_taken_from(strain) == twin.spores_taken_from(strain)
  claim album.parent_strains(strain) == twin.parent_strains(strain)
  claim album.last_generation() == twin.last_generation()
  claim every one: Size {
    every other: Size { album.child_of(one, other) == twin.child_of(one, other) }
  }
}

// The rule about sisters once more, in words that share no helper with `is_shared_by`.
pub proof fn sisters_have_two_of_each(album: Album, index: Size) {
  require index < album.sets.size

  spec sisters = album.sets[index].sisters
  spec couple = album.strains[album.sets[index].strain].couple
  claim every parent in [couple.first, couple.second] {
    sisters.count(it => it.mating_a == parent.mating_a) == 2
      and sisters.count(it => it.mating_b == parent.mating_b) == 2
      and sisters.count(it => it.pigment == parent.pigment)
        == (if couple.first.pigment == couple.second.pigment { 4 } else { 2 })
      and sisters.count(it => it.drip == parent.drip)
        == (if couple.first.drip == couple.second.drip { 4 } else { 2 })
  }
}
