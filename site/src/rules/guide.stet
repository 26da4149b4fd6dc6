// One sentence that says what to do next.
import ./album
import ./dish { Dish }
import ./garden { Garden }
import ./wording

pub fn advice(garden: Garden, picked: Size?) -> Text {
  conditions = garden.dishes.map(known_condition)
  if conditions.find(:lonely) is some(place) {
    sown = garden.dishes[place].colonies[0].spore
    if picked is some(spore) and spore != sown {
      return "Sow {garden.album.spore_name(spore)} near {garden.album.spore_name(sown)}, in dish {place + 1}."
    }

    return "Now pick a partner for {garden.album.spore_name(sown)} from the tray."
  }

  if conditions.find(:thirsty) is some(place) {
    return "Mist dish {place + 1}. Nothing grows on dry straw."
  }

  if conditions.has(:growing) {
    return "Watch where the threads meet. A golden seam is a match."
  }

  if conditions.has(:melting) {
    return "The caps are turning to ink. It will be ready at dawn."
  }

  if conditions.has(:ripe) { return "A match! The caps will dissolve after dark." }
  if conditions.find(none) is some(place) {
    return "Threads have met in dish {place + 1}. Have a look."
  }

  if not garden.dishes.any(dish => dish.has_room()) {
    return "Clear a dish to make room for another pair."
  }

  if picked is some(spore) and not garden.dishes.any(dish => dish.has_spore(spore)) {
    return "Choose a place on the straw for {garden.album.spore_name(spore)}."
  }

  if conditions.find(:overgrown) is some(place) {
    sown = garden.dishes[place].colonies[0].spore
    return "{garden.album.spore_name(sown)} has left no room for a partner. Clear dish {place + 1}."
  }

  if conditions.has(:spent) and not conditions.has(:harvested) {
    return "They only touched, and the notebook knows why. Try another pair."
  }

  "Pick a spore from the tray below, and find it a partner."
}

// Even a dish's need for water could tell how an unseen meeting went, since a cap needs more.
fn known_condition(dish: Dish) -> wording.Condition? {
  if dish.unseen_count() == 0 { wording.condition(dish) } else { none }
}

// The advice would be the same if every spore had other mating genes, and however the meetings had
// gone in a dish that has an unseen one.
pub proof fn advice_waits_for_a_look(garden: Garden, twin: Garden, picked: Size?) {
  require garden.album.looks_like(twin.album)
  require if picked is some(spore) { spore < garden.album.spore_count() }
  require every place, dish in garden.dishes {
    identical(dish, twin.dishes[place])
      or (dish.meetings.any(meeting => not meeting.is_seen)
        and twin.dishes[place].meetings.any(meeting => not meeting.is_seen))
  }

  claim if advice(garden, picked) returns ours and advice(twin, picked) returns theirs {
    ours == theirs
  }

  prove every place, dish in garden.dishes {
    if dish.unseen_count() == 0 {
      identical(dish, twin.dishes[place])
    } else {
      twin.dishes[place].unseen_count() > 0
    }
  }

  prove every spore in 0..garden.album.spore_count() {
    garden.album.spore_name(spore) == twin.album.spore_name(spore)
  } by {
    album.spore_keeps_secret(garden.album, twin.album, spore)
  }
}
