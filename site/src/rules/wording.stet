// What the page says about dishes and results.
import ./album { Album, Strain }
import ./dish { Dish }
import ./genes { Reaction }
import ./inks { Ink, Pattern, Shade }
import ./notebook { Result, Verdict }

pub table Condition | caption: Str {
  bare              | "Bare straw"
  lonely            | "Needs a second spore"
  thirsty           | "Dry. Mist it to make it grow"
  growing           | "Damp and growing"
  ripe              | "Ripe, and waiting for night"
  melting           | "Dissolving into ink"
  harvested         | "Its ink is in the album"
  spent             | "No match in this dish"
}

pub fn condition(dish: Dish) -> Condition {
  if dish.colonies.is_empty() { return :bare }
  if dish.colonies.size == 1 and dish.has_room() { return :lonely }
  if dish.has_growing_to_do() {
    return if dish.moisture > 0 { :growing } else { :thirsty }
  }

  if dish.meetings.any(meeting => meeting.cap is some(:melting(_) | :ink)) { return :melting }
  if dish.has_ink_coming() { return :ripe }
  if dish.meetings.any(meeting => meeting.cap is not none) { :harvested } else { :spent }
}

pub table sight(reaction: Reaction) -> Str {
  :joined  => "joined"
  :thinned => "thinned out"
  :walled  => "built a wall"
  :mingled => "mingled"
}

pub table meaning(reaction: Reaction) -> Str {
  :joined  => "A and B both differ"
  :thinned => "same A"
  :walled  => "same B"
  :mingled => "same A and B"
}

// Everything in a dish's picture, for someone who can't see it.
pub fn describe(dish: Dish, album: Album) -> Text {
  if dish.colonies.is_empty() { return "Bare straw" }
  var text = "Straw sown with " + dish.colonies.map(it => album.spore_name(it.spore)).join(", ")
  for met in dish.meetings {
    text += ". {album.spore_name(met.one)} and {album.spore_name(met.other)} {sight(met.reaction)}"
  }

  text
}

pub fn recount(seen: Result, album: Album) -> Text {
  pair = "{album.spore_name(seen.one)} and {album.spore_name(seen.other)}"
  "Day {seen.day}: {pair} {sight(seen.reaction)} ({meaning(seen.reaction)})."
}

pub table conclusion(verdict: Verdict) -> Str {
  :open      => "might fruit"
  :sure      => "differ at both A and B"
  :same_a    => "have the same A"
  :same_b    => "have the same B"
  :same_both => "have the same A and B"
}

pub fn recipe(ink: Ink) -> Text { "{shade_recipe(ink.shade)}, {pattern_recipe(ink.pattern)}" }

pub fn shade_recipe(shade: Shade) -> Text { "{shade.first.name} + {shade.second.name}" }

pub fn pattern_recipe(pattern: Pattern) -> Text { "{pattern.first.name} + {pattern.second.name}" }

pub fn origin(strain: Strain, album: Album) -> Text {
  (one, other) = strain.parents else return "Found growing wild"
  "{album.spore_name(one)} × {album.spore_name(other)}, day {strain.day}"
}
