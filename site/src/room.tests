fn shop() -> Brief {
  Brief { title: "Shop", topics: ["Apples", "Beans", "Chisels"] }
}

fn room_after_one_turn() -> Room {
  var room = Room(Study(shop()))
  room.lock("1234")
  expect room.begin_turn("Ada", 1)
  room.change_turn(:start_column(0))
  room.change_turn(:rename(2, "Fruit"))
  expect room.finish_turn()
  room
}

test "a finished turn is saved once, and the next person is welcomed" {
  var room = room_after_one_turn()
  expect not room.finish_turn()
  expect room.study.sorts.size == 1 and room.screen() == :welcome(shop())
}

test "a turn with an unnamed column isn't finished" {
  var room = room_after_one_turn()
  expect room.begin_turn("Bo", 2)
  room.change_turn(:start_column(0))
  expect not room.finish_turn() and room.screen(is_attended: true) is :sorting(_, _)
}

test "a participant can't get in by guessing, or by locking it again" {
  var room = room_after_one_turn()
  room.lock("mine")
  expect not room.unlock("mine") and not room.unlock("")
  expect room.unlock("1234") and room.screen() is :desk(study) and study.sorts.size == 1
}

test "a forgotten passcode puts the sorts away, but not the topics" {
  var room = room_after_one_turn()
  expect room.put_study_away()
  expect room.screen() == :desk(Study(shop()))
  expect room.put_away == [LockedStudy { study: room_after_one_turn().study, passcode: "1234" }]
}

test "a room reads back as it was saved, in the middle of a turn" {
  var room = room_after_one_turn()
  expect room.begin_turn("Bo", 2)
  expect json.try_decode<Room>(json.encode(room)) == room
}
