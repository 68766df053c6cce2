// Changes the designer's menus, and keeps their history for Undo and Redo.
part of state

// The designer's earlier menus, where none stands for the proposal. They show what the sorts said,
// so they're private, and a participant's screen can't even tell whether there are any.
var history = History<Piles?>.new()
pub live can_undo = not @is_locked and @history.can_undo()
pub live can_redo = not @is_locked and @history.can_redo()

tested claim @screen is :desk(_) or not (@can_undo or @can_redo)

// The menu whose name is being typed, so that the whole name is one step to undo.
var renaming: Size? = none

live own_menus: Piles? = if @screen is :desk(study) { study.menus } else { none }

// `shown` is the menus that were on the screen, which may be the proposal.
pub fn change_menus(shown: Piles, change: Change) {
  renamed = if change is :rename(menu, _) { some(menu) } else { none }
  if renamed is none or renamed != @renaming { @history.record(@own_menus) }

  var menus = copy shown
  change.apply(edit menus, first_menu)
  save_menus(menus)
  @renaming = renamed
}

// This isn't a Change, since participants can't merge their columns.
pub fn merge_menus(shown: Piles, kept: Size, removed: Size) {
  var menus = copy shown
  menus.merge(kept, removed)
  step_to(menus)
}

// Unlike a typed letter, a picked name is a step of its own.
pub fn pick_name(shown: Piles, menu: Size, name: Str) {
  var menus = copy shown
  menus.rename(menu, name)
  step_to(menus)
}

pub fn reset_menus() { step_to(none) }

fn step_to(menus: Piles?) {
  @history.record(@own_menus)
  save_menus(menus)
}

pub fn undo_menus() {
  var menus = copy @own_menus
  if @history.undo(edit menus) { save_menus(menus) }
}

pub fn redo_menus() {
  var menus = copy @own_menus
  if @history.redo(edit menus) { save_menus(menus) }
}

fn save_menus(menus: Piles?) {
  change_room(it => it.change_study(study => study.set_menus(menus)))
  @renaming = none
}

fn forget_history() {
  @history.clear()
  @renaming = none
}
