// The clock, which moves the garden on while the bench is open and something is happening.
part of game

live is_running = @is_at_bench and @pace != :paused and @garden.is_busy()

// A window that has been held up gets a frame before it hears what others saved meanwhile. This
// lets it hear first, so that it doesn't save over them.
fn next_frame_once_caught_up() -> F64 {
  asked_at = Clock.monotonic()
  now = await Window.next_frame()
  if Clock.monotonic() - asked_at > 250ms { await sleep(1ms) }
  now
}

task keep_time {
  run while @is_running

  // This frame only starts the stopwatch. Nothing is ticked or saved on it, so it needn't catch up.
  var last_frame = await Window.next_frame(), ticks_due = 0.0
  loop {
    now = await next_frame_once_caught_up()

    // A hidden tab gets no frames, and the bench doesn't catch up on what nobody was watching.
    seconds = min(now - last_frame, 250.0) / 1000.0
    ticks_due += seconds * @pace.hours_per_second * F64(clock.ticks_per_hour)
    last_frame = now
    while ticks_due >= 1.0 and @is_running {
      tick()
      ticks_due -= 1.0
    }
  }
}

fn tick() {
  // The bench is the open screen, and no dialog covers it.
  proved require @screen == :bench and @newcomers.is_empty() and not clear.running

  (unseen_before, strains_before) = (@garden.unseen_count(), @album.strains.size)
  @garden.tick()
  have_met = @garden.unseen_count() > unseen_before
  for strain in strains_before..@album.strains.size { @newcomers.push(strain) }

  // A meeting that happens in view is never drawn as unseen, even for a frame.
  if have_met and @is_at_bench { _ = look() }

  is_on_the_hour = @garden.time % clock.ticks_per_hour == 0
  if is_on_the_hour or have_met or not @garden.is_busy() { _ = save_uncounted() }
}
