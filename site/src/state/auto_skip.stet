// "Skip lulls for me", with which the page presses Skip ahead by itself.
import ./session

// How many seconds of quiet make a lull that the page may skip.
pub const patience = 20

pub var is_on = false

// The seconds until the page skips. It won't while the team has a clue to think about.
pub live seconds_left: Int? = if @is_on
    and session.is_running
    and session.end_of_lull is not none
    and session.drill?.is_team_idle() == true {
  max(0, patience - session.quiet_for)
} else {
  none
}

task skip_when_due {
  restart on @seconds_left

  if @seconds_left == 0 { session.skip() }
}

pub fn set_on(is_on: Bool) { @is_on = is_on }
