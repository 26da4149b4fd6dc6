// A strain's ink. Its shade is a blend of its parents' two pigments, and its pattern shows both of
// their drips.
import json { Json }
import ./genes { Drip, Looks, Pigment }

pub table Shade | title: Str  | first: Pigment | second: Pigment {
  lampblack     | "Lampblack" | :soot          | :soot
  midnight      | "Midnight"  | :soot          | :woad
  oxblood       | "Oxblood"   | :soot          | :madder
  sepia         | "Sepia"     | :soot          | :ochre
  cobalt        | "Cobalt"    | :woad          | :woad
  damson        | "Damson"    | :woad          | :madder
  crimson       | "Crimson"   | :madder        | :madder
  marmalade     | "Marmalade" | :madder        | :ochre
  gold          | "Gold"      | :ochre         | :ochre
  verdigris     | "Verdigris" | :woad          | :ochre
}

pub table Pattern | title: Str    | first: Drip | second: Drip {
  downpour        | "Downpour"    | :runs       | :runs
  drizzle         | "Drizzle"     | :runs       | :beads
  squall          | "Squall"      | :runs       | :spatter
  willow          | "Willow"      | :runs       | :feather
  pearls          | "Pearls"      | :beads      | :beads
  hail            | "Hail"        | :beads      | :spatter
  catkins         | "Catkins"     | :beads      | :feather
  starburst       | "Starburst"   | :spatter    | :spatter
  thistledown     | "Thistledown" | :spatter    | :feather
  lace            | "Lace"        | :feather    | :feather
}

pub data Ink { shade: Shade, pattern: Pattern }

pub Shade is Json
pub Pattern is Json

pub fn ink_of(one: Looks, other: Looks) -> Ink {
  claim is_same_pair((result.shade.first, result.shade.second), (one.pigment, other.pigment))
  claim is_same_pair((result.pattern.first, result.pattern.second), (one.drip, other.drip))

  Ink { shade: blend(one.pigment, other.pigment), pattern: combine(one.drip, other.drip) }
}

pub fn Ink.title(self) -> Text { "{@shade.title} {@pattern.title}" }

fn blend(one: Pigment, other: Pigment) -> Shade {
  Shade.all.first_where(shade => is_same_pair((shade.first, shade.second), (one, other)))
    else panic("every two pigments have a shade")
}

fn combine(one: Drip, other: Drip) -> Pattern {
  Pattern.all.first_where(pattern => is_same_pair((pattern.first, pattern.second), (one, other)))
    else panic("every two drips have a pattern")
}

fn is_same_pair<T: Equal + Copy>(pair: (T, T), other: (T, T)) -> Bool {
  pair == other or pair == (other.1, other.0)
}

expect blend(:ochre, :woad) == :verdigris
expect combine(:feather, :beads) == :catkins

test "every two spores have an ink, whichever was sown first" {
  (one, other) = (each(0..4), each(0..4))
  expect blend(Pigment.all[one], Pigment.all[other]) == blend(Pigment.all[other], Pigment.all[one])
  expect combine(Drip.all[one], Drip.all[other]) == combine(Drip.all[other], Drip.all[one])
}
