// Watches the screen for meetings that the player hasn't seen yet.
part of game

// A spot or a name can come into view by a scroll, a pinch, a resize or a change in the layout, and
// checking each frame catches them all.
task keep_watch {
  run while (@is_at_bench or not @newcomers.is_empty()) and @garden.unseen_count() > 0

  loop {
    _ = await next_frame_once_caught_up()
    has_seen = if @is_at_bench { look() } else { read_parents() }
    if has_seen { _ = save_uncounted() }
  }
}

// Sees each unseen meeting whose spot is on the screen, and returns whether there was one.
fn look() -> Bool {
  // The bench is the open screen, and no dialog covers it.
  proved require @screen == :bench and @newcomers.is_empty() and not clear.running
  claim before Garden.see(_, place, index) { last is_on_screen(place, index) returned true }

  var has_seen = false
  for place, dish in copy @garden.dishes {
    for index, meeting in dish.meetings {
      if not meeting.is_seen and is_on_screen(place, index) {
        @garden.see(place, index)
        has_seen = true
      }
    }
  }

  has_seen
}

fn is_on_screen(place: Size, index: Size) -> Bool {
  (across, down) = glass.to_shares(@garden.dishes[place].meetings[index].at)
  viewport.shows(element_ids.dish_picture(place), across, down)
}

// Sees the join of each newcomer whose parents' names are on the screen, and returns whether any
// was unseen.
fn read_parents() -> Bool {
  claim before Garden.see_join(_, strain) { last are_parents_on_screen(strain) returned true }
  claim before Garden.see_join(_, strain) { (old @newcomers).has(strain) }

  unseen_before = @garden.unseen_count()
  for strain in copy @newcomers {
    if are_parents_on_screen(strain) { @garden.see_join(strain) }
  }

  @garden.unseen_count() < unseen_before
}

fn are_parents_on_screen(strain: Size) -> Bool {
  viewport.shows_words(element_ids.parents_of(strain))
}
