// The one device that the designer and the participants share. The study is private to this file,
// and the page draws only what `Room.screen` gives out, which is how sorts are kept from
// participants.
import json { Json }
import ./brief { Brief }
import ./changes { Change }
import ./sorting { Turn, first_turn_column }
import ./study { Study }

data LockedStudy { study: Study, passcode: Text }
pub LockedStudy is Json

pub type Room {
  study: Study,
  // The room is locked while it has a passcode.
  passcode: Text? = none,
  turn: Turn? = none,
  // Whether the study's last sort was just finished, and so can be reopened. Any turn is then that
  // sort's, and the sort itself stays in the study until the turn is finished.
  is_last_sort_fresh: Bool = false,
  // The studies whose passcodes were said to be lost, oldest first.
  put_away: List<LockedStudy> = [],
}
  claim if @turn is some(turn) {
    @passcode is not none and turn.piles.card_count == @study.brief.topics.size
  }
  claim if @is_last_sort_fresh { @passcode is not none and not @study.sorts.is_empty() }
  // Without the passcode, a room only opens on a study that has nothing to see.
  claim every method except [unlock, discard_and_unlock] {
    if old @is_locked() and not @is_locked() { @study.sorts.is_empty() and @study.menus is none }
  }
  // Nor can a participant swap the passcode for one that they know.
  claim every method {
    if old @is_locked() and @is_locked() { @passcode == old @passcode }
  }
  // Without its passcode, a locked study is never lost or changed, but by finishing a turn.
  claim every method except [unlock, discard_and_unlock, bring_back, finish_turn] {
    every locked in old @locked_studies() { @locked_studies().has(locked) }
  }
  // A reopened sort is never lost or counted twice, and nobody else's changes, however its turn
  // goes.
  claim every method {
    if old @is_reopened() {
      @study.sorts.size == old @study.sorts.size and every index in 0..@study.sorts.size - 1 {
        @study.sorts[index] == old @study.sorts[index]
      }
    }
  }
  // Only `reopen_sort`, which takes the passcode, lays out a finished sort or lets it be replaced.
  claim every method except [reopen_sort] {
    if @is_reopened() { old @is_reopened() }
  }
  claim every method except [reopen_sort] {
    if old @turn is none and @turn is some(turn) { turn.is_untouched() }
  }
  // Only finishing a sort lets it be reopened. That lasts until a new turn starts or the lock goes.
  claim every method except [begin_turn, finish_turn] {
    @is_last_sort_fresh == (old @is_last_sort_fresh and @is_locked())
  }
  // No other method touches these, including any that's added later.
  claim every method except [change_study, finish_turn, put_study_away, bring_back] {
    @study == old @study
  }
  claim every method except [put_study_away, bring_back] { @put_away == old @put_away }

pub Room is Json { is_saved = true }

pub type Screen =
  | desk(Study)
  | welcome(Brief, can_reopen: Bool)
  | sorting(Brief, Turn, is_reopened: Bool)
  | cover(participant: Text, is_reopened: Bool)

pub fn Room.new(study: Study) -> Room { Room { study } }

fn Room.is_locked(self) -> Bool { @passcode is not none }

fn Room.is_reopened(self) -> Bool { @is_last_sort_fresh and @turn is not none }

spec fn Room.locked_studies(self) -> [LockedStudy] {
  if @passcode is some(passcode) {
    @put_away + [LockedStudy { study: @study, passcode }]
  } else {
    @put_away
  }
}

pub fn Room.has_passcode(self, guess: Str) -> Bool {
  claim result == (@passcode is some(passcode) and passcode == guess)

  @passcode == guess
}

// `is_attended` says whether the person whose turn it is can be taken to be at the screen.
pub fn Room.screen(self, is_attended: Bool = false) -> Screen {
  claim (result is :desk(_)) == not @is_locked()
  claim if result is :desk(study) { study == @study }
  claim if @is_locked() and @turn is none { result == :welcome(@study.brief, @is_last_sort_fresh) }
  claim if @turn is some(turn) {
    if is_attended {
      result == :sorting(@study.brief, turn, @is_reopened())
    } else {
      result == :cover(turn.participant, @is_reopened())
    }
  }

  if not @is_locked() { return :desk(@study) }
  turn = @turn else return :welcome(@study.brief, @is_last_sort_fresh)
  if is_attended {
    :sorting(@study.brief, turn, @is_reopened())
  } else {
    :cover(turn.participant, @is_reopened())
  }
}

// What a participant is shown would be the same however anyone before them had sorted.
pub proof fn earlier_sorts_never_show(a: Room, b: Room, is_attended: Bool) {
  require a.is_locked() and b.is_locked()
  require a.study.brief == b.study.brief and a.turn == b.turn
  require a.is_last_sort_fresh == b.is_last_sort_fresh
  claim a.screen(is_attended: is_attended) == b.screen(is_attended: is_attended)
}

pub fn Room.change_study(edit self, change: fn(edit Study)) {
  claim if old @is_locked() { self == old self }

  if not @is_locked() { change(edit @study) }
}

pub fn Room.lock(edit self, passcode: Str) -> ignorable Bool {
  claim result == not old @is_locked()
  claim if old @is_locked() { self == old self } else { @passcode == passcode }

  if @is_locked() { return false }
  @passcode = passcode
  true
}

// Only the studies outlast the lock. Any turn ends with it, and no sort can be reopened. This gives
// a new room, since a method that edited one would break the type's claims by taking no passcode.
fn Room.unlocked(take self) -> Room { Room { study: @study, put_away: @put_away } }

// During a turn it stays locked, even for the right passcode, so that no turn is lost unasked.
pub fn Room.unlock(edit self, guess: Str) -> Bool {
  claim result == (old @passcode == guess and old @turn is none)
  claim if result { not @is_locked() and @study == old @study } else { self == old self }

  if not @has_passcode(guess) or @turn is not none { return false }
  self = @unlocked()
  true
}

pub fn Room.discard_and_unlock(edit self, guess: Str) {
  claim if old @passcode == guess {
    @screen() == :desk(old @study) and @turn is none
  } else {
    self == old self
  }

  if @has_passcode(guess) { self = @unlocked() }
}

// This is the way out for a designer who has forgotten the passcode. Anyone can say so, so the
// study is kept.
pub fn Room.put_study_away(edit self) -> Bool {
  claim result == (old @is_locked() and old @turn is none)
  claim if result {
    not @is_locked() and @study == Study(old @study.brief) and @put_away == old @locked_studies()
  } else {
    self == old self
  }

  if @turn is not none { return false }
  passcode = copy @passcode else return false
  self = @unlocked()
  @put_away.push(LockedStudy { study: @study, passcode })
  @study = Study(@study.brief)
  true
}

pub fn Room.has_any_put_away(self) -> Bool { not @put_away.is_empty() }

pub fn Room.can_bring_back(self, guess: Str) -> Bool {
  claim result == (not @is_locked() and any locked in @put_away { locked.passcode == guess })

  not @is_locked() and @put_away.any(locked => locked.passcode == guess)
}

// The latest study that was put away under this passcode replaces the open one.
pub fn Room.bring_back(edit self, guess: Str) -> ignorable Bool {
  claim result == old @can_bring_back(guess)
  claim if result {
    not @is_locked() and any index, back in old @put_away {
      back.passcode == guess
        and @study == back.study
        and @put_away == (old @put_away).without(index)
        and every later in (old @put_away)[index + 1..] { later.passcode != guess }
    }
  } else {
    self == old self
  }

  // One passcode never costs a study that has another.
  claim every locked in old @locked_studies() {
    locked.passcode == guess or @locked_studies().has(locked)
  }

  if @is_locked() { return false }
  index = @put_away.find_last_where(locked => locked.passcode == guess) else return false
  @study = @put_away.remove(index).study
  true
}

pub fn Room.begin_turn(edit self, participant: Str, seed: Int) -> Bool {
  claim result == (old @is_locked() and old @turn is none)
  claim if result { @turn is some(turn) and turn.is_untouched() } else { self == old self }
  claim if result { not @is_last_sort_fresh }

  // Not even the order of the deck depends on the earlier sorts.
  claim if result { @turn == Turn(participant, @study.brief.topics.size, seed) }

  if not @is_locked() or @turn is not none { return false }
  @turn = Turn(participant, @study.brief.topics.size, seed)
  @is_last_sort_fresh = false
  true
}

// This shows a finished sort, and whoever asks may be the next person. So it takes the passcode.
pub fn Room.reopen_sort(edit self, guess: Str) -> Bool {
  claim result == (old @passcode == guess and old @is_last_sort_fresh and old @turn is none)
  claim if result {
    @is_reopened() and @study.sorts.last() is some(sort) and @turn == sort.to_turn()
  } else {
    self == old self
  }

  if not @has_passcode(guess) or not @is_last_sort_fresh or @turn is not none { return false }
  @turn = @study.sorts[@study.sorts.size - 1].to_turn()
  true
}

pub fn Room.change_turn(edit self, change: Change) {
  claim if old @turn is some(before) {
    @turn is some(after)
      and after.participant == before.participant
      and change.turns(before.piles, after.piles, first_turn_column)
  } else {
    @turn is none
  }

  if edit @turn is some(turn) { turn.change(change) }
}

pub fn Room.abandon_turn(edit self) -> Bool {
  claim result == (old @turn is not none)
  claim @turn is none

  @turn.take() is not none
}

// A finished turn is saved once, and leaves the table. A reopened one takes its earlier sort's
// place.
pub fn Room.finish_turn(edit self) -> Bool {
  claim result == (old @turn is some(turn) and turn.obstacle() is none)
  claim @study.brief == old @study.brief
    and @study.menus == old @study.menus
    and @study.cut == old @study.cut
    and @study.choice == old @study.choice
  spec others = old @study.sorts[..@study.sorts.size - Int(@is_reopened())]
  claim if result {
    @turn is none
      and @is_last_sort_fresh
      and old @turn is some(turn)
      and @study.sorts == others + [turn.to_sort()]
  } else {
    self == old self
  }

  turn = @turn else return false
  if turn.obstacle() is not none { return false }
  sort = turn.to_sort()
  if @is_reopened() { @study.replace_last_sort(sort) } else { @study.add_sort(sort) }
  @turn = none
  @is_last_sort_fresh = true
  true
}
