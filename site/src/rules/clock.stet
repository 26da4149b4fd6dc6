// Time on the bench is counted in ticks, from midnight before the first day.

pub const ticks_per_hour = 30
pub const ticks_per_day = 24 * ticks_per_hour
pub const start = 8 * ticks_per_hour

// A cap takes this long to dissolve.
pub const melting_ticks = 5 * ticks_per_hour

const dusk = 21 * ticks_per_hour
const dawn = 6 * ticks_per_hour

pub fn day(time: Size) -> Int { time / ticks_per_day + 1 }

// The time of day, from 0 up to 24.
pub fn hour(time: Size) -> F64 { F64(time % ticks_per_day) / F64(ticks_per_hour) }

pub fn is_dawn(time: Size) -> Bool { time % ticks_per_day == dawn }

// A cap starts to dissolve only after dark, and only if it can finish by dawn.
pub fn can_start_melting(time: Size) -> Bool {
  time % ticks_per_day >= dusk or time % ticks_per_day < dawn - melting_ticks
}

pub fn describe(time: Size) -> Text {
  "Day {day(time)}, {(time % ticks_per_day / ticks_per_hour).zero_pad(2)}:00"
}

expect describe(start) == "Day 1, 08:00"
expect describe(ticks_per_day - 1) == "Day 1, 23:00"
expect describe(ticks_per_day) == "Day 2, 00:00"
