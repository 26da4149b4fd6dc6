// Keeps the garden in the browser's storage, where every window shares it.
part of game

// The name that this window's changes are counted under.
var author = page.uuid()

type Behind {}

// Saves without counting a change, as suits what the clock or a look has done. A tab that was
// frozen may have missed another's saves, and mustn't write over them. It takes up the newer garden
// instead, and this returns false.
fn save_uncounted() -> Bool {
  (known, ours) = (copy @saved.value, copy @garden)
  @saved.change(newest => {
    if newest != known and newest != nothing_saved { fail Behind {} }
    newest = ours
  }) catch Behind(_) {
    @saved.read_again()
    follow_other_tab()
    return false
  }

  true
}

// Saves what the player has just done. It's counted first, so that they're told if another tab's
// garden takes its place, now or later. This returns false if one already has.
fn count_and_save() -> ignorable Bool {
  @garden.count_change(@author)
  save_uncounted()
}

// A press that was refused has no change to count, but it may have gone by a garden that's out of
// date. Saving is how a tab finds that out.
fn save_after_refusal() {
  if not save_uncounted() { report_undone(1) }
}

fn report_undone(changes: Int) {
  more = match changes {
    1 => ""
    2 => ", nor the change before it"
    else => ", nor the {changes - 1} changes before it"
  }

  toasts.show("Another tab has played on, so that wasn't done{more}. Here is its garden.")
}

task greet_visitor {
  if @saved.is_unreadable {
    warning = "Your saved garden couldn't be read, so this is a new one."
    toasts.show(warning, kind: :warning, duration: 0s)
  } else if @saved.found is none {
    // Otherwise a reload would deal the spores again.
    _ = save_uncounted()
  }
}

fn follow_other_tab() {
  // No change of the player's is dropped without a word.
  claim if (old @garden).changes.missing_from(@garden.changes) > 0 { toasts.show called }

  theirs = @saved.found else return
  undone = @garden.changes.missing_from(theirs.changes)
  if undone > 0 {
    report_undone(undone)

    // Otherwise the next change would get a lost one's number.
    @author = page.uuid()
  }

  if theirs.album.grew_from(@album) { @garden = theirs } else { replace_garden(theirs) }
}
