// The date and time. It's a port of its own because a page test can't otherwise move the date
// without running the timers, which is what happens while a device sleeps.
pub port Calendar {
  now() -> Moment
}

pub data DeviceCalendar {}

pub DeviceCalendar is Calendar {
  fn now(self) -> Moment { Clock.now() }
}
