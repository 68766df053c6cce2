fn shop() -> Brief {
  Brief { title: "Shop", topics: ["Apples", "Beans", "Chisels"] }
}

fn room_after_one_turn() -> Room {
  var room = Room(Study(shop()))
  room.lock("1234")
  expect room.begin_turn("Ada", 1)
  room.change_turn(:start_column(0))
  room.change_turn(:rename(2, "Fruit"))
  expect room.finish_turn()
  room
}

test "a finished turn is saved once, and the next person is welcomed" {
  var room = room_after_one_turn()
  expect not room.finish_turn()
  expect room.study.sorts.size == 1 and room.screen() == :welcome(shop(), can_reopen: true)
}

test "a turn with an unnamed column isn't finished" {
  var room = room_after_one_turn()
  expect room.begin_turn("Bo", 2)
  room.change_turn(:start_column(0))
  expect not room.finish_turn() and room.screen(is_attended: true) is :sorting(_, _, _)
}

test "a participant can't get in by guessing, or by locking it again" {
  var room = room_after_one_turn()
  room.lock("mine")
  expect not room.unlock("mine") and not room.unlock("")
  expect room.unlock("1234") and room.screen() is :desk(study) and study.sorts.size == 1
}

test "a forgotten passcode puts the sorts away, but not the topics" {
  var room = room_after_one_turn()
  expect room.put_study_away()
  expect room.screen() == :desk(Study(shop()))
  expect room.put_away == [LockedStudy { study: room_after_one_turn().study, passcode: "1234" }]
}

test "a room reads back as it was saved, in the middle of a turn" {
  var room = room_after_one_turn()
  expect room.begin_turn("Bo", 2)
  expect json.try_decode<Room>(json.encode(room)) == room
}

test "a sort is only reopened for the passcode, and stays in the study meanwhile" {
  var room = room_after_one_turn()
  expect not room.reopen_sort("") and not room.reopen_sort("mine") and room == room_after_one_turn()
  expect room.reopen_sort("1234") and not room.reopen_sort("1234")
  room.change_turn(:rename(2, "Veg"))
  expect room.study == room_after_one_turn().study
  expect json.try_decode<Room>(json.encode(room)) == room
}

test "a study that's put away and brought back has no sort to reopen" {
  var room = room_after_one_turn()
  expect room.put_study_away() and room.bring_back("1234") and room.lock("1234")
  expect not room.reopen_sort("1234")
}

test "a saved room is refused if it has a sort to reopen, but no sorts or no lock" {
  var empty = Room(Study(shop()))
  empty.lock("1234")
  saved = json.encode(each(empty, Room(room_after_one_turn().study)))
  expect json.try_decode<Room>(saved) is not none
  expect json.try_decode<Room>(saved.replace(`fresh":false`, `fresh":true`)) is none
}

type Step = begin | reopen | rename | finish | discard | unlock | discard_and_unlock | reload

// Everyone is called Ada and sorts alike, so a sort is known only by the name of its one column.
test "the sorts agree with a plain list, however they're reopened" (steps: List<Step>) {
  var room = room_after_one_turn()
  var finished: List<Text> = ["Fruit"], reopenable: Size? = 0
  var on_table: (Size, Text)? = none  // The place that the turn's sort will take, and its name.

  for number, step in steps {
    is_between_turns = on_table is none
    match step {
      :begin => {
        expect room.begin_turn("Ada", 1) == is_between_turns
        if is_between_turns {
          for change in [Change.start_column(0), :rename(2, "Fruit")] { room.change_turn(change) }
          (on_table, reopenable) = ((finished.size, "Fruit"), none)
        }
      }
      :reopen => {
        expect room.reopen_sort("1234") == (is_between_turns and reopenable is not none)
        if is_between_turns and reopenable is some(place) { on_table = (place, finished[place]) }
      }
      :rename => {
        room.change_turn(:rename(2, "Name {number}"))
        if on_table is some((place, _)) { on_table = (place, "Name {number}") }
      }
      :finish => {
        expect room.finish_turn() == not is_between_turns
        if on_table.take() is some((place, name)) {
          if place == finished.size { finished.push(name) } else { finished[place] = name }
          reopenable = place
        }
      }
      :discard => {
        expect room.abandon_turn() == not is_between_turns
        on_table = none
      }
      :unlock => {
        expect room.unlock("1234") == is_between_turns
        if is_between_turns { reopenable = none }
      }
      :discard_and_unlock => {
        room.discard_and_unlock("1234")
        (on_table, reopenable) = (none, none)
      }
      :reload => room = json.decode<Room>(json.encode(room))
    }

    room.lock("1234")
    expect room.study.sorts.map(sort => sort.columns()[0].name) == finished
    expect room.turn.map(turn => turn.piles.all[2].name) == on_table.map(it => it.1)
  }
}
