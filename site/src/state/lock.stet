// The steps from locking the room, through its turns, to opening it again.
part of state

// How a step ended. The room refuses one that makes no sense, as when another tab got there first.
pub type Outcome = saved | unsaved | refused

// Takes a step after which the device changes hands. The slot would go on showing one that it
// couldn't save, until a reload showed the next person what was there before. So that's taken back.
fn change_hands(step: pure fn(edit Room) -> Bool) -> Outcome {
  (before, is_taken) = change_room(it => (copy it, step(edit it))) else return :refused
  if not is_taken { return :refused }
  if not @room.has_failed { return :saved }
  @room.set(before)
  :unsaved
}

pub fn lock(passcode: Str) -> Outcome { change_hands(it => it.lock(passcode)) }

pub fn is_passcode(guess: Str) -> Bool {
  catch_up()  // The right passcode is right whatever this tab has missed.
  @room.value.has_passcode(guess)
}

// These two work even if they can't be saved, so that the designer can download the study. A reload
// then only locks it again.
pub fn unlock(guess: Str) -> Bool { change_room(it => it.unlock(guess)) else false }

pub fn discard_and_unlock(guess: Str) { change_room(it => it.discard_and_unlock(guess)) }

// The history goes too, since earlier menus would show what the sorts said.
pub fn put_study_away() -> Outcome {
  outcome = change_hands(it => it.put_study_away())
  if outcome == :saved { forget_history() }
  outcome
}

pub live has_any_put_away = @room.value.has_any_put_away()

pub fn can_bring_back(guess: Str) -> Bool {
  catch_up()
  @room.value.can_bring_back(guess)
}

// Like `unlock`, this works even if it can't be saved. A reload then only puts the study away
// again.
pub fn bring_back(guess: Str) {
  forget_history()
  change_room(it => it.bring_back(guess))
}

pub fn begin_turn(participant: Str) -> Outcome {
  seed = Random.below(1 << 48)
  outcome = change_hands(it => it.begin_turn(participant, seed))
  if outcome == :saved { uncover() }
  outcome
}

// Returns false if that isn't the passcode. It was given for the turn that this tab was showing, so
// a tab that's behind only catches up.
pub fn resume_turn(guess: Str) -> Bool {
  was_up_to_date = catch_up()
  if not @room.value.has_passcode(guess) { return false }
  if was_up_to_date { uncover() }
  true
}

// Returns none if that isn't the passcode. A tab that's behind only catches up, since the last sort
// may now be someone else's.
pub fn reopen_sort(guess: Str) -> Outcome? {
  was_up_to_date = catch_up()
  if not @room.value.has_passcode(guess) { return none }
  if not was_up_to_date { return :refused }
  outcome = change_hands(it => it.reopen_sort(guess))
  if outcome == :saved { uncover() }
  outcome
}

pub fn change_turn(change: Change) {
  if notice_activity() { change_room(it => it.change_turn(change)) }
}

pub fn finish_turn() -> Outcome {
  if notice_activity() { change_hands(it => it.finish_turn()) } else { :refused }
}

pub fn abandon_turn() -> Outcome { change_hands(it => it.abandon_turn()) }
