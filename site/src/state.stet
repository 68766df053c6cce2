// The room, which is saved in the browser and is the same in every tab.
import storage
import extra/undo { History }
import ./brief { Brief }
import ./changes { Change }
import ./example
import ./piles { Piles }
import ./proposal { first_menu }
import ./room { Room }
import ./sorting { Sort }
import ./study { Cut, Study }

live room = storage.slot(
  "room",
  Room(example.example_study()),
  area: :unsent,
  on.outside_change: forget_history(),
)

pub live screen = @room.value.screen()
pub live is_unreadable = @room.is_unreadable

// A tab that was asleep may have missed the handover, and would go on showing the results.
task catch_up {
  loop {
    await Window.wait_for(["visibilitychange"])
    @room.read_again()
  }
}

// Whether the person whose turn it is can be taken to be at the screen. After a reload or a long
// pause, it may be the next person, who mustn't be shown an unfinished sort.
pub var is_attended = false

const longest_pause = 3m

task notice_absence {
  run while @is_attended
  restart on @screen

  if @screen is :sorting(_, _) { await sleep(longest_pause) }
  @is_attended = false
}

pub fn resume_turn() { @is_attended = true }

pub fn set_cut(cut: Cut) {
  @room.change(it => it.change_study(study => study.cut = cut))
}

pub fn remove_sort(sort: Sort) {
  @room.change(it => it.change_study(study => study.remove_sort(sort)))
}

pub fn revise(brief: Brief) {
  @room.change(it => it.change_study(study => study.revise(brief)))
  forget_history()
}

pub fn replace_study(other: Study) {
  @room.change(it => it.change_study(study => study = copy other))
  forget_history()
}

pub fn lock(passcode: Str) { @room.change(it => it.lock(passcode)) }

pub fn unlock(guess: Str) -> Bool { @room.change(it => it.unlock(guess)) }

// The history goes too, since earlier menus would show what the erased sorts said.
pub fn erase_and_unlock() {
  @room.change(it => it.erase_and_unlock())
  forget_history()
}

pub fn begin_turn(participant: Str) {
  seed = Random.below(1 << 48)
  @room.change(it => it.begin_turn(participant, seed))
  @is_attended = true
}

pub fn change_turn(change: Change) { @room.change(it => it.change_turn(change)) }

pub fn finish_turn() -> Bool { @room.change(it => it.finish_turn()) }

pub fn abandon_turn() { @room.change(it => it.abandon_turn()) }

// The designer's earlier menus, where none stands for the proposal.
pub var history = History<Piles?>.new()

// The menu whose name is being typed, so that the whole name is one step to undo.
var renaming: Size? = none

live own_menus: Piles? = if @screen is :desk(study) { study.menus } else { none }

// `shown` is the menus that were on the screen, which may be the proposal.
pub fn change_menus(shown: Piles, change: Change) {
  renamed = if change is :rename(menu, _) { some(menu) } else { none }
  if renamed is none or renamed != @renaming { @history.record(@own_menus) }

  var menus = copy shown
  change.apply(edit menus, first_menu)
  save_menus(menus)
  @renaming = renamed
}

pub fn reset_menus() {
  @history.record(@own_menus)
  save_menus(none)
}

pub fn undo_menus() {
  var menus = copy @own_menus
  if @history.undo(edit menus) { save_menus(menus) }
}

pub fn redo_menus() {
  var menus = copy @own_menus
  if @history.redo(edit menus) { save_menus(menus) }
}

fn save_menus(menus: Piles?) {
  @room.change(it => it.change_study(study => study.set_menus(menus)))
  @renaming = none
}

fn forget_history() {
  @history.clear()
  @renaming = none
}
