// Keeps the drill's clock right, though the device's may be set back and the page may be closed,
// asleep or killed. It's a part of session, so that no other module can reach the saved runs.
part of session

// How often the page notes that the clock is running, and so about the most that a crash can lose.
const noting_interval = 5s

// Another tab may have read the same clock a moment later, which doesn't mean that it was set back.
const jitter = 1s

// After a crash the page opens on older saves, and gets the newest back well within this time.
const recovery_time = 2s

// Earlier versions kept `last_seen` where a crash could lose minutes of it.
live seen_by_old_version = storage.slot<Moment?>("last-seen", none, shows_notice: false)

// When any tab last saw the clock running. It has its own slot, so that saving it can never
// overwrite a move from another tab.
live last_seen =
  storage.slot<Moment?>("last-seen", @seen_by_old_version.value, area: :unsent, shows_notice: false)

// The device's time, as of the latest tick or move.
var wall = Clock.now()

// One look at the device's clock, with all that it takes to judge an absence.
type Glance { now: Moment, last_seen: Moment? }

// When she left this run, if she has been away for too long.
fn Glance.left_at(self, run: Run) -> Moment? { run.abandoned_at(@last_seen, @now) }

// Pauses the run from then. Returns the time to date a change by.
fn Glance.catch_up(self, edit run: Run) -> ignorable Moment {
  run.pause_if_abandoned(@last_seen, @now)
  @now
}

live latest_glance = Glance { now: @wall, last_seen: @last_seen.value }

// The clock stands still from here even before that pause is saved, whichever copy of the run turns
// up.
live left_at = if @runs.value.current is some(run) { @latest_glance.left_at(run) } else { none }
live is_away = @left_at is not none

live time = @runs.value.current?.time(@left_at else @wall) else 0
pub live is_running = @runs.value.current?.watch is some(:running(_)) and not @is_away

task tick {
  restart on @is_running

  while @is_running {
    read_clock()
    await sleep(250ms)
  }
}

// All that follows the device's clock reads it here, so that nothing acts on a jump in it before
// the stopwatch has been put right.
fn read_clock() -> ignorable Glance {
  now = Clock.now()
  is_noted = @last_seen.value is some(seen) and seen - jitter <= now < seen + noting_interval
  if not is_noted and note_time(now) is some(before) and now < before - jitter {
    _ = change_run(current => current.carry_on(before, now))
  }

  @wall = now
  @latest_glance
}

// Brings `last_seen` up to date, and returns what it was. If the device's clock was set back, only
// one tab gets the time from before that, so no jump is made up for twice.
fn note_time(now: Moment) -> Moment? {
  shown = @runs.value.current
  @last_seen.change(it => replace(edit it, last_seen_after(shown, it, now)))
}

// Makes a press's change to the run, once that has been paused for any absence.
fn change<R: Owned>(make_change: pure fn(edit Run, Moment) -> R) -> R? {
  glance = read_clock()
  if @is_away { @has_press_found_absence = true }
  change_run(current => {
    now = glance.catch_up(edit current)
    make_change(edit current, now)
  })
}

task pause_for_absence {
  run while @is_away

  // The newest saves may yet show that she left later, or wasn't away for so long.
  await sleep(recovery_time)
  glance = read_clock()
  _ = change_run(current => glance.catch_up(edit current))
}

// A press saves the pause at once, so `is_away` is false again before any task can see it.
var has_press_found_absence = false

// The notice goes up when an absence is found, and stays until OK or until the clock runs again.
task keep_absence_notice {
  restart on @is_running, @is_away, @has_press_found_absence

  if @is_running {
    show_absence_notice.stop()
  } else if @is_away or @has_press_found_absence {
    show_absence_notice()
  }

  @has_press_found_absence = false
}

// Only a toast with a button can be taken down again, once it's no longer true.
action show_absence_notice() {
  skip if running

  notice = "You were away, so the clock is paused where you left it."
  _ = await toasts.show_with_button(notice, "OK", duration: 0s)
}
