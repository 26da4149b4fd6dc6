// Everything that the player can do.
part of game

pub fn turn_to(chosen: Screen) { @screen = chosen }

pub fn set_pace(chosen: Pace) {
  // Other windows have heard only of the last full hour.
  if chosen == :paused and @is_running { _ = save_uncounted() }
  @pace = chosen
}

pub fn pick(spore: Size) { @picked = spore }

pub fn set_goal(chosen: Goal?) {
  @garden.set_goal(chosen)
  count_and_save()
}

// Sows the spore in hand, in a good spot unless the player has chosen one.
pub fn sow(place: Size, at: Point? = none) {
  spore = @picked else {
    toasts.show("Pick a spore from the tray first.")
    return
  }

  spot = at else @garden.dishes[place].good_spot()
  @garden.sow(place, spore, spot) catch refusal {
    toasts.show(refusal.message)
    return save_after_refusal()
  }

  count_and_save()
}

// Returns the dish that they went in, if one was free.
pub fn sow_pair(one: Size, other: Size) -> Size? {
  place = @garden.sow_pair(one, other)
  if place is none {
    toasts.show("No dish is free.")
    save_after_refusal()
  } else {
    count_and_save()
  }

  place
}

pub fn mist(place: Size) {
  @garden.mist(place)
  count_and_save()
}

pub action clear(place: Size) {
  skip if running

  if @garden.dishes[place].has_caps_to_lose() {
    asked_about = (@replacements, copy @garden.dishes[place].colonies)
    detail = "Its caps haven't reached the album yet. Their ink is collected at dawn."
    if not await dialog.confirm(
      "Clear dish {place + 1}?",
      detail,
      accept: "Throw them out",
      is_destructive: true,
    ) {
      return
    }

    if (@replacements, @garden.dishes[place].colonies) != asked_about {
      toasts.show("Another tab has changed dish {place + 1}, so it wasn't cleared.")
      return
    }
  }

  @garden.clear(place)
  count_and_save()
}

pub fn take_spores(strain: Size) {
  deal_spores(edit @garden, strain)
  count_and_save()
}

// Takes another set from this one's strain, and gives it this one's place in the tray. Returns the
// new set, or none if that wasn't done because another tab had played on.
pub fn take_more(set: Size) -> Size? {
  taken = deal_spores(edit @garden, @album.source_of_set(set), in_place_of: set)
  if count_and_save() { taken } else { none }
}

pub fn greet_morning() { @newcomers = [] }

// Returns why the name was refused, if it was.
pub fn rename(strain: Size, name: Str) -> Text? {
  objection = @garden.rename(strain, name)
  if objection is none { count_and_save() } else { save_after_refusal() }
  objection
}

pub action start_over() {
  skip if running

  detail = "The album, the notebook and the dishes will all be emptied."
  if await dialog.confirm("Start over?", detail, accept: "Throw it all out", is_destructive: true) {
    var fresh = new_garden()
    fresh.keep_change_counts_of(@garden)
    replace_garden(fresh)
    @screen = :bench
    count_and_save()
  }
}
