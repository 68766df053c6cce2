// The room, as this tab shows and changes it. A participant's screen can read whatever is `pub`
// here or in a part, so none of that may depend on the sorts while the room is locked.
import json
import storage
import extra/undo { History }
import widgets/dialog
import ./brief { Brief }
import ./calendar { Calendar }
import ./changes { Change }
import ./example
import ./leaving { ask_before_leaving }
import ./piles { Piles }
import ./proposal { first_menu }
import ./room { Room }
import ./sorting { Sort }
import ./study { Choice, Cut, Study }

part state/saving, state/questions, state/cover, state/lock, state/passcode, state/history

pub live screen = @room.value.screen(is_attended: @is_attended)
live is_locked = @screen is not :desk(_)
pub live is_turn_reopened = @screen is :sorting(_, _, true) | :cover(_, true)

pub fn set_cut(cut: Cut) {
  change_room(it => it.change_study(study => study.set_cut(cut)))
}

pub fn choose(choice: Choice) {
  change_room(it => it.change_study(study => study.choose(choice)))
}

pub fn remove_sort(sort: Sort) {
  change_room(it => it.change_study(study => study.remove_sort(sort)))
}

// These two return false if the tab was behind, and so nothing was changed.
pub fn revise(brief: Brief) -> Bool {
  forget_history()
  change_room(it => it.change_study(study => study.revise(brief))) is not none
}

pub fn replace_study(other: Study) -> ignorable Bool {
  forget_history()
  change_room(it => it.change_study(study => study = copy other)) is not none
}
