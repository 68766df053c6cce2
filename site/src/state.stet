// The room, which is saved in the browser and is the same in every tab.
import storage
import ./changes { Change }
import ./example
import ./room { Room }
import ./study { Cut }

live room = storage.slot("room", Room(example.example_study()), area: :unsent)

pub live screen = @room.value.screen()

// Whether the person whose turn it is can be taken to be at the screen. After a reload or a long
// pause, it may be the next person, who mustn't be shown an unfinished sort.
pub var is_attended = false

const longest_pause = 3m

task notice_absence {
  run while @is_attended
  restart on @screen

  if @screen is :sorting(_, _) { await sleep(longest_pause) }
  @is_attended = false
}

pub fn resume_turn() { @is_attended = true }

pub fn set_cut(cut: Cut) {
  @room.change(it => it.change_study(study => study.cut = cut))
}

pub fn lock(passcode: Str) { @room.change(it => it.lock(passcode)) }

pub fn unlock(guess: Str) -> Bool { @room.change(it => it.unlock(guess)) }

pub fn erase_and_unlock() { @room.change(it => it.erase_and_unlock()) }

pub fn begin_turn(participant: Str) {
  seed = Random.below(1 << 48)
  @room.change(it => it.begin_turn(participant, seed))
  @is_attended = true
}

pub fn change_turn(change: Change) { @room.change(it => it.change_turn(change)) }

pub fn finish_turn() -> Bool { @room.change(it => it.finish_turn()) }

pub fn abandon_turn() { @room.change(it => it.abandon_turn()) }
