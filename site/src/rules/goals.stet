// What the player is breeding toward.
import json { Json }
import ./genes { Drip, Looks, Pigment }
import ./inks { Ink, Pattern, Shade }

// An ink, or a shade alone, or a pattern alone.
pub data Goal { shade: Shade? = none, pattern: Pattern? = none }
  where shade is not none or pattern is not none

pub Goal is Json

pub fn Goal.is_met_by(self, ink: Ink) -> Bool {
  (@shade is none or @shade == ink.shade) and (@pattern is none or @pattern == ink.pattern)
}

pub fn Goal.title(self) -> Text {
  [@shade.map(it => Text(it.title)), @pattern.map(it => Text(it.title))]
    .filter_map(it => it)
    .join(" ")
}

// Looks that are being searched for, such as one half of a goal. A part that's none can be
// anything.
pub data Wanted { pigment: Pigment? = none, drip: Drip? = none }

pub fn Wanted.matches(self, looks: Looks) -> Bool {
  (@pigment is none or @pigment == looks.pigment) and (@drip is none or @drip == looks.drip)
}

// How many in four of a strain's spores have these looks, on average. It's 0 if it doesn't shed
// them.
pub fn Wanted.in_four(self, ink: Ink) -> Int {
  [ink.shade.first, ink.shade.second].count(pigment => @pigment is none or @pigment == pigment)
    * [ink.pattern.first, ink.pattern.second].count(drip => @drip is none or @drip == drip)
}

// What a strain's parents have to look like, for it to shed these looks.
pub fn Wanted.ingredients(self) -> Halves {
  Halves { first: Wanted { pigment: @pigment }, second: Wanted { drip: @drip } }
}

// What two parents have to look like.
pub data Halves { first: Wanted, second: Wanted }

pub fn Halves.fit(self, one: Looks, other: Looks) -> Bool {
  (@first.matches(one) and @second.matches(other))
    or (@first.matches(other) and @second.matches(one))
}

// The two ways to split a goal. They come to the same unless it has two pigments and two drips.
pub fn Goal.splits(self) -> [Halves; 2] {
  (pigment, other_pigment) = (@shade?.first, @shade?.second)
  (drip, other_drip) = (@pattern?.first, @pattern?.second)
  [
    Halves {
      first: Wanted { pigment, drip },
      second: Wanted { pigment: other_pigment, drip: other_drip },
    },
    Halves {
      first: Wanted { pigment, drip: other_drip },
      second: Wanted { pigment: other_pigment, drip },
    },
  ]
}
