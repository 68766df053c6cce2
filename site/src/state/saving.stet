// Saves the room in the browser, and keeps it the same in every tab.
part of state

const room_key = "room"

live room = storage.slot(
  room_key,
  Room(example.example_study()),
  area: :unsent,
  on.outside_change: follow_other_tab(),
)

pub live is_unreadable = @room.is_unreadable

// What this tab knew was about the room before. A turn in this one may be someone else's.
fn follow_other_tab() {
  @attended_until = none
  forget_history()
}

// Returns true if this tab had missed nothing.
fn catch_up() -> ignorable Bool {
  shown = copy @room.value
  @room.read_again()
  give_way_to_other_tabs()
  @room.value == shown
}

// After a crash, the page opens on an old room, which may not be locked, and the latest is put back
// from IndexedDB a moment later. Nothing says when, but a read of our own from there ends after it.
pub var is_loaded = false

task load {
  await race(() => { _ = await Storage.files(room_key) }, () => await sleep(10s))
  catch_up()
  @is_loaded = true
}

// A tab that was asleep may have missed the handover, and would go on showing the results.
task catch_up_when_shown {
  loop {
    await Window.wait_for(["visibilitychange"])
    catch_up()
  }
}

// After a failed save, the slot keeps its own value and stops hearing other tabs. It would miss a
// handover, and later save over the lock and any new sorts. So what another tab has saved wins.
live other_tabs = storage.watch(room_key, on.outside_change: give_way_to_other_tabs())
var stored_at_failure: Text? = none

fn give_way_to_other_tabs() {
  if not @room.has_failed { return }
  stored = Storage.get(:unsent, room_key) else return
  if stored == @stored_at_failure { return }
  @room.set(json.try_decode<Room>(stored) else return)
  @stored_at_failure = stored
  follow_other_tab()
}

task guard_unsaved_changes {
  run while @room.has_failed

  await ask_before_leaving()
}

// Every change to the room goes through here. It was chosen by someone looking at this tab, so it
// isn't made, and the result is none, if another tab has saved a different room since.
fn change_room<R: Owned>(change: pure fn(edit Room) -> R) -> ignorable R? {
  if not catch_up() { return none }

  answer = @room.change(change)
  if @room.has_failed { @stored_at_failure = Storage.get(:unsent, room_key) }
  answer
}
