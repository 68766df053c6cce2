// The lock's steps that take the passcode.
part of state

// What a passcode is given for.
pub type Request = unlock | carry_on | reopen | bring_back

// What came of a request. Every case but the first means that the passcode was right.
pub type Reply =
  | wrong_passcode
  | done
  // Another tab has moved on, so what was asked for no longer applies.
  | overtaken
  // Reopening the sort couldn't be saved, so it was taken back.
  | not_reopened
  // Nothing has changed yet. After a yes, `discard_and_unlock` goes on.
  | would_discard_turn
  // Nothing has changed yet. After a yes, `bring_back` goes on.
  | would_replace_study

// The right passcode is right whatever this tab has missed. But a tab that was behind only catches
// up when it's asked to show a turn or a sort, since that may now be someone else's.
pub fn give_passcode(request: Request, guess: Str) -> Reply {
  was_behind = not catch_up()
  is_right = match request {
    :unlock | :carry_on | :reopen => @room.value.has_passcode(guess)
    :bring_back => @room.value.can_bring_back(guess)
  }

  if not is_right { return :wrong_passcode }
  match request {
    :carry_on | :reopen if was_behind => :overtaken
    :carry_on => show_turn()
    :reopen => reopen_sort(guess)
    :unlock => unlock(guess)
    :bring_back => :would_replace_study
  }
}

fn show_turn() -> Reply {
  uncover()
  :done
}

fn reopen_sort(passcode: Str) -> Reply {
  match change_hands(it => it.reopen_sort(passcode)) {
    :saved => show_turn()
    :unsaved => :not_reopened
    :refused => :overtaken
  }
}

// These three work even if they can't be saved, so that the designer can download the study. A
// reload then only locks it, or puts it away, again.
fn unlock(passcode: Str) -> Reply {
  if change_room(it => it.unlock(passcode)) == true { :done } else { :would_discard_turn }
}

pub fn discard_and_unlock(passcode: Str) { change_room(it => it.discard_and_unlock(passcode)) }

pub fn bring_back(passcode: Str) {
  forget_history()
  change_room(it => it.bring_back(passcode))
}
