// The text of a save.
import ranked { Board }
import ./helpers { ann, minute, schedule }
import ./room { new_room, room_with_capped_lamp, saver }

// Callers have stored texts like this one, so later versions have to go on reading it.
const first_format = "ranked/1/355/eb16bba4 "
  + `{"targets":{"pump":{"commands":[`
  + `{"source":{"name":"schedule","priority":10},"demand":{"value":80}},`
  + `{"source":{"name":"saver","priority":40},"demand":{"range":[0,70]},`
  + `"until":"1970-01-01T00:05:00.000Z"}],`
  + `"applied":{"value":80,"winner":{"name":"schedule","priority":10}},`
  + `"hold_ends":"1970-01-01T00:10:00.000Z"},`
  + `"lamp":{"commands":[],"applied":{"value":0}}}}`

test "a save has the last decision's level, its running time, and the commands written since" {
  var board = new_room()
  board.write("pump", schedule, :value(80))
  _ = board.decide(minute(0))
  board.write("pump", saver, :range(0, 70), until: minute(5))
  expect board.save() == first_format
}

test "the same calls give the same text" {
  expect room_with_capped_lamp().save() == room_with_capped_lamp().save()
}

type Gear { number: Int }
Gear is Ordered

test "a board of values that can't be saved still works" {
  var board = Board<Gear>.new()
  board.add_target("winch", Gear { number: 0 })
  board.write("winch", ann, :value(Gear { number: 2 }))
  expect board.decide(minute(0)).decisions["winch"].value.number == 2
}
