// What the player is breeding toward.
import json { Json }
import ./inks { Ink, Pattern, Shade }

// An ink, or a shade alone, or a pattern alone.
pub data Goal { shade: Shade? = none, pattern: Pattern? = none }
  where shade is not none or pattern is not none

pub Goal is Json

pub fn Goal.is_met_by(self, ink: Ink) -> Bool {
  (@shade is none or @shade == ink.shade) and (@pattern is none or @pattern == ink.pattern)
}

pub fn Goal.title(self) -> Text {
  [@shade.map(it => Text(it.title)), @pattern.map(it => Text(it.title))]
    .filter_map(it => it)
    .join(" ")
}
