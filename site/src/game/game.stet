// The page's state. Only a var's own module can change it, so the code that does is in this one's
// parts: the player's actions, the clock, the watch for what's seen, and saving.
part actions, saving, seeing, timekeeping

import page
import storage
import widgets/dialog
import widgets/toasts
import ../element_ids
import ../paint/glass
import ../rules/clock
import ../rules/garden { Garden, tray_order }
import ../rules/geometry { Point }
import ../rules/goals { Goal }
import ../rules/matchmaker { Stock }
import ../rules/notebook { Notebook }
import ../viewport
import ./dealing { deal_spores, new_garden }

pub table Screen | label: Str {
  bench          | "Bench"
  album          | "Album"
  results        | "Results"
}

pub table Pace | label: Str | hours_per_second: F64 {
  paused       | "Pause"    | 0.0
  steady       | "Steady"   | 1.0
  fast         | "Fast"     | 4.0
}

// This has no spores, so it's never a garden that was played.
const nothing_saved = Garden()

live saved = storage.slot("garden", nothing_saved, on.outside_change: follow_other_tab())

// The garden ticks too often to save every change, so the page works on this copy.
pub var garden = @saved.found else new_garden()
pub var screen = Screen.bench
pub var pace = Pace.steady

// The spore that's in the player's hand.
pub var picked: Size? = none

// The strains that arrived at dawn. The clock waits until the player has had a look at them.
pub var newcomers: List<Size> = []

// Spores and strains are known by numbers that mean nothing in another garden, so the screens start
// afresh each time that this goes up.
pub var replacements = 0

// The garden changes with every tick, but these parts of it seldom do.
pub live album = @garden.album
pub live results = @garden.results
pub live goal = @garden.goal
live displaced = @garden.displaced

pub live tray = tray_order(@album.set_count(), @displaced)
pub live notebook = Notebook(@album.set_count(), @results)
pub live plan = @goal.map(goal => Stock(@album).plan(@notebook, goal))

// The bench is the open screen, and no dialog covers it.
live is_at_bench = @screen == :bench and not clear.running and @newcomers.is_empty()

fn replace_garden(take other: Garden) {
  @garden = other
  @replacements += 1
  @picked = none
  @newcomers = []
}
