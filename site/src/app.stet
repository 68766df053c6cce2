import extra/undo { History }
import widgets/dialog
import widgets/toasts
import ./calendar { Calendar, DeviceCalendar }
import ./room { Room }
import ./state
import ./study { Study }
import ./views/desk { Desk }
import ./views/turn { Paused, Sorting }
import ./views/welcome { Welcome }

with Calendar = DeviceCalendar {}

// Whoever takes one of these steps can't undo it, so each needs a yes first.
claim before state.put_study_away() { dialog.confirm returned true }
claim before state.remove_sort(_) { dialog.confirm returned true }
claim before state.abandon_turn() { dialog.confirm returned true }
claim before state.discard_and_unlock(_) { dialog.confirm returned true }

// A reload empties Undo. So the designer's own menus only give way to the proposal after a yes, or
// by stepping through their own history.
claim before Study.set_menus(_, menus) {
  menus is not none
    or dialog.confirm returned true
    or History.undo returned true
    or History.redo returned true
}

// A turn is only shown to the person who has just begun it, or for the passcode.
claim before state.uncover() {
  Room.begin_turn returned true or Room.has_passcode returned true
}

// Nobody is told that their sort is in unless its save was reported to have worked.
claim before turn.say_thanks() { state.finish_turn returned :saved }

view Page() {
  if not state.is_loaded { return }

  match state.screen {
    :desk(study) => <Desk study={study}/>
    :welcome(brief, can_reopen) => <Welcome brief={brief} can_reopen={can_reopen}/>
    :cover(participant, _) => <Paused participant={participant}/>
    :sorting(brief, turn, _) => <Sorting brief={brief} turn={turn}/>
  }
  <dialog.ConfirmDialog/>
  <toasts.ToastList/>
}
