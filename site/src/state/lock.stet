// The lock's steps that take no passcode: handing over, the turns, and putting a study away.
part of state

// How a step ended. The room refuses one that makes no sense, as when another tab got there first.
pub type Outcome = saved | unsaved | refused

// Takes a step after which the device changes hands. The slot would go on showing one that it
// couldn't save, until a reload showed the next person what was there before. So that's taken back.
fn change_hands(step: pure fn(edit Room) -> Bool) -> Outcome {
  (before, is_taken) = change_room(it => (copy it, step(edit it))) else return :refused
  if not is_taken { return :refused }
  if not @room.has_failed { return :saved }
  @room.set(before)
  :unsaved
}

pub fn lock(passcode: Str) -> Outcome { change_hands(it => it.lock(passcode)) }

pub fn begin_turn(participant: Str) -> Outcome {
  seed = Random.below(1 << 48)
  outcome = change_hands(it => it.begin_turn(participant, seed))
  if outcome == :saved { uncover() }
  outcome
}

pub fn change_turn(change: Change) {
  if notice_activity() { change_room(it => it.change_turn(change)) }
}

pub fn finish_turn() -> Outcome {
  if notice_activity() { change_hands(it => it.finish_turn()) } else { :refused }
}

pub fn abandon_turn() -> Outcome { change_hands(it => it.abandon_turn()) }

// The history goes too, since earlier menus would show what the sorts said.
pub fn put_study_away() -> Outcome {
  outcome = change_hands(it => it.put_study_away())
  if outcome == :saved { forget_history() }
  outcome
}

pub live has_any_put_away = @room.value.has_any_put_away()
