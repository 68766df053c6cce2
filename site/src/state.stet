// The room, which is saved in the browser and is the same in every tab. A participant's screen can
// read whatever is `pub` here, so none of that may depend on the sorts while the room is locked.
import json
import storage
import extra/undo { History }
import widgets/dialog
import ./brief { Brief }
import ./calendar { Calendar }
import ./changes { Change }
import ./example
import ./leaving { ask_before_leaving }
import ./piles { Piles }
import ./proposal { first_menu }
import ./room { Room }
import ./sorting { Sort }
import ./study { Choice, Cut, Study }

const room_key = "room"

live room = storage.slot(
  room_key,
  Room(example.example_study()),
  area: :unsent,
  on.outside_change: follow_other_tab(),
)

pub live screen = @room.value.screen(is_attended: @is_attended)
live is_locked = @screen is not :desk(_)
pub live is_turn_reopened = @screen is :sorting(_, _, true) | :cover(_, true)
pub live is_unreadable = @room.is_unreadable

// What this tab knew was about the room before. A turn in this one may be someone else's.
fn follow_other_tab() {
  @attended_until = none
  forget_history()
}

// Returns true if this tab had missed nothing.
fn catch_up() -> ignorable Bool {
  shown = copy @room.value
  @room.read_again()
  give_way_to_other_tabs()
  @room.value == shown
}

// After a crash, the page opens on an old room, which may not be locked, and the latest is put back
// from IndexedDB a moment later. Nothing says when, but a read of our own from there ends after it.
pub var is_loaded = false

task load {
  await race(() => { _ = await Storage.files(room_key) }, () => await sleep(10s))
  catch_up()
  @is_loaded = true
}

// A tab that was asleep may have missed the handover, and would go on showing the results.
task catch_up_when_shown {
  loop {
    await Window.wait_for(["visibilitychange"])
    catch_up()
  }
}

// After a failed save, the slot keeps its own value and stops hearing other tabs. It would miss a
// handover, and later save over the lock and any new sorts. So what another tab has saved wins.
live other_tabs = storage.watch(room_key, on.outside_change: give_way_to_other_tabs())
var stored_at_failure: Text? = none

fn give_way_to_other_tabs() {
  if not @room.has_failed { return }
  stored = Storage.get(:unsent, room_key) else return
  if stored == @stored_at_failure { return }
  @room.set(json.try_decode<Room>(stored) else return)
  @stored_at_failure = stored
  follow_other_tab()
}

task guard_unsaved_changes {
  run while @room.has_failed

  await ask_before_leaving()
}

// Every change to the room goes through here. It was chosen by someone looking at this tab, so it
// isn't made, and the result is none, if another tab has saved a different room since.
fn change_room<R: Owned>(change: pure fn(edit Room) -> R) -> ignorable R? {
  if not catch_up() { return none }

  answer = @room.change(change)
  if @room.has_failed { @stored_at_failure = Storage.get(:unsent, room_key) }
  answer
}

pub data Question {
  title: Text,
  detail: Text = "",
  accept: Text,
  decline: Text = "Cancel",
  is_destructive: Bool = false,
}

// Asks about the room as it's shown now. If another tab changes that, or the turn is covered, the
// question is withdrawn. Otherwise the next person could read it, and a yes could be taken for
// another study or another turn. There's no result, since a claim can't follow one out of `race`.
pub fn ask(question: Question, on_yes: fn()) {
  (shown, was_attended) = (copy @room.value, @is_attended)
  await race(
    () => if await confirm(question) { on_yes() },
    () => await until @room.value != shown or @is_attended != was_attended,
  )
}

fn confirm(question: Question) -> Bool {
  await dialog.confirm(
    question.title,
    detail: question.detail,
    accept: question.accept,
    decline: question.decline,
    is_destructive: question.is_destructive,
  )
}

// How long the person whose turn it is can be taken to be at the screen. After a reload or a long
// pause, it may be the next person, who mustn't be shown an unfinished sort.
var attended_until: Moment? = none
live is_attended = @attended_until is not none

const longest_pause = 3m

task notice_absence {
  restart on @screen, @attended_until

  deadline = @attended_until else return
  if @screen is :sorting(_, _, _) {
    // A timer stands still while the device sleeps, and the date can be set back, so either counts.
    await race(() => await sleep(longest_pause), () => await wait_for_date(deadline))
  }

  @attended_until = none
}

// Unlike `clock.sleep_until`, this also looks at the date as soon as the page is shown again.
fn wait_for_date(deadline: Moment) {
  while Calendar.now() < deadline {
    await race(() => await sleep(1s), () => await Window.wait_for(["visibilitychange"]))
  }
}

// Starts the pause again, or returns false if it has run out. A press that wakes the device can
// come before `notice_absence` has seen the date.
pub fn notice_activity() -> ignorable Bool {
  now = Calendar.now()
  is_in_time = @attended_until is some(deadline) and now < deadline
  @attended_until = if is_in_time { now + longest_pause } else { none }
  is_in_time
}

fn uncover() { @attended_until = Calendar.now() + longest_pause }

// Returns false if that isn't the passcode. It was given for the turn that this tab was showing, so
// a tab that's behind only catches up.
pub fn resume_turn(guess: Str) -> Bool {
  was_up_to_date = catch_up()
  if not @room.value.has_passcode(guess) { return false }
  if was_up_to_date { uncover() }
  true
}

pub fn set_cut(cut: Cut) {
  change_room(it => it.change_study(study => study.set_cut(cut)))
}

pub fn choose(choice: Choice) {
  change_room(it => it.change_study(study => study.choose(choice)))
}

pub fn remove_sort(sort: Sort) {
  change_room(it => it.change_study(study => study.remove_sort(sort)))
}

// These two return false if the tab was behind, and so nothing was changed.
pub fn revise(brief: Brief) -> Bool {
  forget_history()
  change_room(it => it.change_study(study => study.revise(brief))) is not none
}

pub fn replace_study(other: Study) -> ignorable Bool {
  forget_history()
  change_room(it => it.change_study(study => study = copy other)) is not none
}

// How a step ended. The room refuses one that makes no sense, as when another tab got there first.
pub type Outcome = saved | unsaved | refused

// Takes a step after which the device changes hands. The slot would go on showing one that it
// couldn't save, until a reload showed the next person what was there before. So that's taken back.
fn change_hands(step: pure fn(edit Room) -> Bool) -> Outcome {
  (before, is_taken) = change_room(it => (copy it, step(edit it))) else return :refused
  if not is_taken { return :refused }
  if not @room.has_failed { return :saved }
  @room.set(before)
  :unsaved
}

pub fn lock(passcode: Str) -> Outcome { change_hands(it => it.lock(passcode)) }

pub fn is_passcode(guess: Str) -> Bool {
  catch_up()  // The right passcode is right whatever this tab has missed.
  @room.value.has_passcode(guess)
}

// These two work even if they can't be saved, so that the designer can download the study. A reload
// then only locks it again.
pub fn unlock(guess: Str) -> Bool { change_room(it => it.unlock(guess)) else false }

pub fn discard_and_unlock(guess: Str) { change_room(it => it.discard_and_unlock(guess)) }

// The history goes too, since earlier menus would show what the sorts said.
pub fn put_study_away() -> Outcome {
  outcome = change_hands(it => it.put_study_away())
  if outcome == :saved { forget_history() }
  outcome
}

pub live has_any_put_away = @room.value.has_any_put_away()

pub fn can_bring_back(guess: Str) -> Bool {
  catch_up()
  @room.value.can_bring_back(guess)
}

// Like `unlock`, this works even if it can't be saved. A reload then only puts the study away
// again.
pub fn bring_back(guess: Str) {
  forget_history()
  change_room(it => it.bring_back(guess))
}

pub fn begin_turn(participant: Str) -> Outcome {
  seed = Random.below(1 << 48)
  outcome = change_hands(it => it.begin_turn(participant, seed))
  if outcome == :saved { uncover() }
  outcome
}

// Returns none if that isn't the passcode. A tab that's behind only catches up, since the last sort
// may now be someone else's.
pub fn reopen_sort(guess: Str) -> Outcome? {
  was_up_to_date = catch_up()
  if not @room.value.has_passcode(guess) { return none }
  if not was_up_to_date { return :refused }
  outcome = change_hands(it => it.reopen_sort(guess))
  if outcome == :saved { uncover() }
  outcome
}

pub fn change_turn(change: Change) {
  if notice_activity() { change_room(it => it.change_turn(change)) }
}

pub fn finish_turn() -> Outcome {
  if notice_activity() { change_hands(it => it.finish_turn()) } else { :refused }
}

pub fn abandon_turn() -> Outcome { change_hands(it => it.abandon_turn()) }

// The designer's earlier menus, where none stands for the proposal. They show what the sorts said,
// so they're private, and a participant's screen can't even tell whether there are any.
var history = History<Piles?>.new()
pub live can_undo = not @is_locked and @history.can_undo()
pub live can_redo = not @is_locked and @history.can_redo()

tested claim @screen is :desk(_) or not (@can_undo or @can_redo)

// The menu whose name is being typed, so that the whole name is one step to undo.
var renaming: Size? = none

live own_menus: Piles? = if @screen is :desk(study) { study.menus } else { none }

// `shown` is the menus that were on the screen, which may be the proposal.
pub fn change_menus(shown: Piles, change: Change) {
  renamed = if change is :rename(menu, _) { some(menu) } else { none }
  if renamed is none or renamed != @renaming { @history.record(@own_menus) }

  var menus = copy shown
  change.apply(edit menus, first_menu)
  save_menus(menus)
  @renaming = renamed
}

// This isn't a Change, since participants can't merge their columns.
pub fn merge_menus(shown: Piles, kept: Size, removed: Size) {
  var menus = copy shown
  menus.merge(kept, removed)
  step_to(menus)
}

// Unlike a typed letter, a picked name is a step of its own.
pub fn pick_name(shown: Piles, menu: Size, name: Str) {
  var menus = copy shown
  menus.rename(menu, name)
  step_to(menus)
}

pub fn reset_menus() { step_to(none) }

fn step_to(menus: Piles?) {
  @history.record(@own_menus)
  save_menus(menus)
}

pub fn undo_menus() {
  var menus = copy @own_menus
  if @history.undo(edit menus) { save_menus(menus) }
}

pub fn redo_menus() {
  var menus = copy @own_menus
  if @history.redo(edit menus) { save_menus(menus) }
}

fn save_menus(menus: Piles?) {
  change_room(it => it.change_study(study => study.set_menus(menus)))
  @renaming = none
}

fn forget_history() {
  @history.clear()
  @renaming = none
}
