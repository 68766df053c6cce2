// Times the cover, which hides a turn once its participant may have left.
part of state

// How long the person whose turn it is can be taken to be at the screen. After a reload or a long
// pause, it may be the next person, who mustn't be shown an unfinished sort.
var attended_until: Moment? = none
live is_attended = @attended_until is not none

const longest_pause = 3m

task notice_absence {
  restart on @screen, @attended_until

  deadline = @attended_until else return
  if @screen is :sorting(_, _, _) {
    // A timer stands still while the device sleeps, and the date can be set back, so either counts.
    await race(() => await sleep(longest_pause), () => await wait_for_date(deadline))
  }

  @attended_until = none
}

// Unlike `clock.sleep_until`, this also looks at the date as soon as the page is shown again.
fn wait_for_date(deadline: Moment) {
  while Calendar.now() < deadline {
    await race(() => await sleep(1s), () => await Window.wait_for(["visibilitychange"]))
  }
}

// Starts the pause again, or returns false if it has run out. A press that wakes the device can
// come before `notice_absence` has seen the date.
pub fn notice_activity() -> ignorable Bool {
  now = Calendar.now()
  is_in_time = @attended_until is some(deadline) and now < deadline
  @attended_until = if is_in_time { now + longest_pause } else { none }
  is_in_time
}

fn uncover() { @attended_until = Calendar.now() + longest_pause }
