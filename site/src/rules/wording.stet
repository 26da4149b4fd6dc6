// The words that several views share: a dish's caption and description, a pair, a result, a
// verdict, an ink's recipe and a spore's looks.
import ./album { Album, spore_keeps_secret }
import ./dish { Dish }
import ./genes { Reaction }
import ./goals { Goal, Wanted }
import ./inks { Ink, Pattern, Shade }
import ./notebook { Result, Verdict }

pub table Condition | caption: Str {
  bare              | "Bare straw"
  lonely            | "Needs a second spore"
  thirsty           | "Dry. Mist it to make it grow"
  growing           | "Damp and growing"
  ripe              | "Ripe, and waiting for night"
  melting           | "Dissolving into ink"
  harvested         | "Its ink is in the album"
  spent             | "Those that met only touched"
  overgrown         | "No room for a partner"
}

pub fn condition(dish: Dish) -> Condition {
  // A caption tells only of meetings and caps that are there in the dish.
  claim if result == :spent {
    not dish.meetings.is_empty() and every met in dish.meetings { met.reaction != :joined }
  }

  claim if result == :ripe {
    any met in dish.meetings { met.cap is some(:ripe) }
  }

  claim if result == :melting {
    any met in dish.meetings { met.cap is some(:melting(_) | :ink) }
  }

  claim if result == :harvested {
    not dish.has_caps_to_lose() and any met in dish.meetings { met.cap is some(:collected) }
  }

  // A dish is finished exactly when it has one of these three captions, and no unseen meeting.
  claim if dish.is_finished() returns is_finished {
    is_finished
      == (result is :harvested | :spent | :overgrown and every met in dish.meetings { met.is_seen })
  }

  if dish.colonies.is_empty() { return :bare }
  if dish.colonies.size == 1 and dish.has_room() { return :lonely }
  if dish.has_growing_to_do() {
    return if dish.moisture > 0 { :growing } else { :thirsty }
  }

  if dish.meetings.is_empty() { return :overgrown }
  if dish.meetings.any(meeting => meeting.cap is some(:melting(_) | :ink)) { return :melting }
  if dish.has_ink_coming() { return :ripe }
  if dish.meetings.any(meeting => meeting.cap is not none) { :harvested } else { :spent }
}

pub table sight(reaction: Reaction) -> Str {
  :joined  => "joined"
  :thinned => "thinned out"
  :walled  => "built a wall"
  :mingled => "mingled"
}

pub table meaning(reaction: Reaction) -> Str {
  :joined  => "A and B both differ"
  :thinned => "same A"
  :walled  => "same B"
  :mingled => "same A and B"
}

// Everything in a dish's picture, for someone who can't see it.
pub fn describe(dish: Dish, album: Album) -> Text {
  if dish.colonies.is_empty() { return "Bare straw" }
  names = dish.colonies.map(it => album.spore_name(it.spore))
  sights = dish.meetings.map(met => sighting(met.one, met.other, met.reaction, album))
  (["Straw sown with " + names.join(", ")] + sights).join(". ")
}

// Such as "Barn 1 × Hedge 2".
pub fn pair(one: Size, other: Size, album: Album) -> Text {
  "{album.spore_name(one)} × {album.spore_name(other)}"
}

fn sighting(one: Size, other: Size, reaction: Reaction, album: Album) -> Text {
  "{album.spore_name(one)} and {album.spore_name(other)} {sight(reaction)}"
}

pub fn recount(seen: Result, album: Album) -> Text {
  "Day {seen.day}: {sighting(seen.one, seen.other, seen.reaction, album)} ({meaning(seen.reaction)})."
}

pub table conclusion(verdict: Verdict) -> Str {
  :open      => "might fruit"
  :sure      => "differ at both A and B"
  :same_a    => "have the same A"
  :same_b    => "have the same B"
  :same_both => "have the same A and B"
}

pub fn recipe(ink: Ink) -> Text { goal_recipe(Goal { shade: ink.shade, pattern: ink.pattern }) }

// Such as "woad + madder, beads + feather", or just one of those two parts.
pub fn goal_recipe(goal: Goal) -> Text {
  [goal.shade.map(shade_recipe), goal.pattern.map(pattern_recipe)].filter_map(it => it).join(", ")
}

pub fn shade_recipe(shade: Shade) -> Text { "{shade.first.name} + {shade.second.name}" }

fn pattern_recipe(pattern: Pattern) -> Text { "{pattern.first.name} + {pattern.second.name}" }

// Such as "ochre feather", or just "ochre".
pub fn looks(wanted: Wanted) -> Text {
  [wanted.pigment.map(it => Text(it.name)), wanted.drip.map(it => Text(it.name))]
    .filter_map(it => it)
    .join(" ")
}

// A dish's description would be the same if its spores had other mating genes.
pub proof fn description_keeps_secret(dish: Dish, album: Album, twin: Album) {
  require album.looks_like(twin) and dish.is_true_to(album)
  claim if describe(dish, album) returns ours and describe(dish, twin) returns theirs {
    ours == theirs
  }

  prove every spore in 0..album.spore_count() {
    album.spore_name(spore) == twin.spore_name(spore)
  } by {
    spore_keeps_secret(album, twin, spore)
  }
}

pub proof fn recount_keeps_secret(seen: Result, album: Album, twin: Album) {
  require album.looks_like(twin)
    and seen.one < album.spore_count()
    and seen.other < album.spore_count()
  claim recount(seen, album) == recount(seen, twin)

  spore_keeps_secret(album, twin, seen.one)
  spore_keeps_secret(album, twin, seen.other)
}
