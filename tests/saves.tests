// The text of a save: what a board writes, and which texts it reads.
import crc
import json { Json }
import ranked { Board, Demand }
import sim
import tasks
import ./helpers { Color, ann, minute, saver, schedule }
import ./room { new_room, room_with_capped_lamp }

// Callers have stored texts like this one, so later versions have to go on reading it.
const first_format = "ranked/1/379/0d6aec18 "
  + `{"targets":[{"name":"pump","commands":[`
  + `{"source":{"name":"schedule","priority":10},"demand":{"value":"80"}},`
  + `{"source":{"name":"saver","priority":40},"demand":{"range":["0","70"]},`
  + `"until":"1970-01-01T00:05:00.000Z"}],`
  + `"applied":{"value":"80","winner":{"name":"schedule","priority":10}},`
  + `"hold_ends":"1970-01-01T00:10:00.000Z"},`
  + `{"name":"lamp","commands":[],"applied":{"value":"0"}}]}`

test "a save has the last decision's level, its running time, and the commands written since" {
  var board = new_room()
  board.write("pump", schedule, :value(80))
  _ = board.decide(minute(0))
  board.write("pump", saver, :range(0, 70), until: minute(5))
  expect board.save() == first_format
}

test "a stored text is read, and is saved again as it was" {
  var board = new_room()
  expect board.restore(first_format) == []
  expect board.save() == first_format
}

test "the same calls give the same text" {
  expect room_with_capped_lamp().save() == room_with_capped_lamp().save()
}

test "a text that's cut short, changed or of another type is refused, and changes nothing" {
  text = room_with_capped_lamp().save()
  var board = new_room()
  for at in 0..text.size {
    expect board.restore(text[..at]) fails :unreadable_save
    for other in List.filled_by(128, code => Char(u8(code))) + ['é', '€', '🙂'] {
      changed = "{text[..at]}{other}{text[at + 1..]}"
      if changed != text { expect board.restore(changed) fails :unreadable_save }
    }
  }

  for longer in [text + "\n", " " + text, text + text] {
    expect board.restore(longer) fails :unreadable_save
  }

  expect board.restore(lamp_at<Text>("warm").save()) fails :unreadable_save
  expect board.save() == new_room().save()
  expect board.restore(text) == []
  expect board.restore(text) fails :already_in_use
  expect board.save() == text
}

fn lamp_at<V: Ordered + Copy + Owned>(level: V) -> Board<V> {
  var board = Board<V>.new()
  board.add_target("lamp", level)
  board
}

type Hundredths = Decimal(2)
type Thousandths = Decimal(3)

test "a board of another type reads a value that it can hold exactly" {
  expect_read_as<Hundredths, Thousandths>(21.50, 21.500)
  expect_read_as<Thousandths, Hundredths>(21.500, 21.50)
  expect_read_as<Hundredths, F64>(21.50, 21.5)
  expect_read_as<Int, Hundredths>(80, 80.00)
}

fn expect_read_as<A: Ordered + Copy + Owned + Json, B: Ordered + Copy + Owned + Json>(
  saved: A,
  expected: B,
) {
  var board = lamp_at(expected)
  expect board.restore(lamp_at(saved).save()) == []
  expect board.save() == lamp_at(expected).save()
}

test "a board of another type refuses a value that it would change" {
  expect_unreadable<Hundredths>(0.00, lamp_at<Thousandths>(21.505).save())
  expect_unreadable<Hundredths>(0.00, lamp_at<Text>("21.50").save())
  expect_unreadable<Int>(0, lamp_at<Hundredths>(21.50).save())
  expect_unreadable<Int>(0, lamp_at(F64.infinity()).save())
  expect_unreadable<F64>(0.0, lamp_at(Int.max_value()).save())
  expect_unreadable<F64>(0.0, lamp_at<Text>("NaN").save())
  expect_unreadable<Bool>(false, lamp_at<Int>(1).save())
  expect_unreadable<Text>("", lamp_at<Int>(1).save())
}

test "a 128-bit whole number is written as text, so each passes for the other" {
  expect_read_as<i128, i128>(80, 80)
  expect_read_as<Text, i128>("80", 80)
  expect_read_as<i128, Text>(80, "80")
  expect_unreadable<i128>(0, lamp_at<Int>(80).save())
  expect_unreadable<Int>(0, lamp_at<i128>(80).save())
  expect_unreadable<Int>(0, lamp_at<Text>("80").save())
  expect_unreadable<i128>(0, lamp_at<Text>("080").save())
}

test "any whole number is read by just the boards that would write it in the same way" (
  small: i32,
) {
  number = Int(small)
  expect_read_as<Int, F64>(number, F64(number))
  expect_read_as<F64, Int>(F64(number), number)
  expect_read_as<i128, Text>(number, "{number}")
  expect_read_as<Text, i128>("{number}", number)
  for as_number in [lamp_at(number).save(), lamp_at(F64(number)).save()] {
    expect_unreadable<i128>(0, as_number)
    expect_unreadable<Text>("", as_number)
  }

  for as_text in [lamp_at<i128>(number).save(), lamp_at<Text>("{number}").save()] {
    expect_unreadable<Int>(0, as_text)
    expect_unreadable<F64>(0.0, as_text)
    expect_unreadable<Hundredths>(0.00, as_text)
  }
}

test "a whole-number board refuses a number that's written with two places" {
  expect_unreadable<Int>(0, lamp_at<Hundredths>(80.00).save())
}

fn expect_unreadable<V: Ordered + Copy + Owned + Json>(fallback: V, text: Str) {
  var board = lamp_at(fallback)
  expect board.restore(text) fails :unreadable_save
  expect board.save() == lamp_at(fallback).save()
}

fn with_header(body: Str) -> Text { "ranked/1/{body.size}/{crc.crc32(0, body).hex(8)} {body}" }

fn body_of(text: Str) -> Str { text.cut(' ').1 else panic("a save has a header") }

test "a text that no board would write is refused, even with the right checksum" {
  body = body_of(first_format)
  expect with_header(body) == first_format
  (part, forged) = each(
    (`["0","70"]`, `["70","0"]`),
    (`["0",`, `["\"NaN\"",`),
    (`"70"]`, `"\"NaN\""]`),
    (`{"value":"80"}`, `{"value":"\"NaN\""}`),
    (`{"value":"0"}`, `{"value":"\"NaN\""}`),
    (`"70"`, `"1e999"`),
    (`"priority":40`, `"priority":9`),
    (`"saver","priority":40`, `"schedule","priority":10`),
    (`"lamp"`, `"pump"`),
    (`"hold_ends"`, `"hold_end"`),
    (`1970-01-01T00:10`, `+999999-01-01T00:10`),
  )

  // The pump is checked whether or not it would be skipped.
  var board = lamp_at<F64>(0.0)
  if each(false, true) { board.add_target("pump", 0.0) }
  before = board.save()
  expect board.restore(with_header(body.replace(part, forged))) fails :unreadable_save
  expect board.save() == before
}

// The parts before the NaN put each range's ends in order, so only the NaN is wrong with it.
test "a save with a NaN inside a value is refused" {
  expect_saved_nan_unreadable<(Int, F64)>((0, 0.0), (1, 0.5), (2, 0.0))
  expect_saved_nan_unreadable<(F64, F64)>((0.0, 0.0), (1.0, 0.5), (2.0, 0.0))
  expect_saved_nan_unreadable<(Bool, F64)>((false, 0.0), (false, 0.5), (true, 0.0))
  expect_saved_nan_unreadable<[F64; 3]>([0.0; 3], [1.0, 1.0, 0.5], [2.0; 3])
  expect_saved_nan_unreadable<List<F64>>([], [1.0, 0.5], [2.0])
  expect_saved_nan_unreadable(
    Color { hue: 0, level: 0.0 },
    Color { hue: 1, level: 0.5 },
    Color { hue: 2, level: 0.0 },
  )
}

// Saves `middle` in each place that a value goes, and then forges a NaN in place of its 0.5. An
// infinity that's forged in the same way is read, so it isn't the forgery that's refused.
fn expect_saved_nan_unreadable<V: Ordered + Copy + Owned + Json>(low: V, middle: V, high: V) {
  var saves: List<Text> = [lamp_at(middle).save()]
  demands: List<Demand<V>> = [:value(middle), :range(low, middle), :range(middle, high)]
  for demand in demands {
    var board = lamp_at(low)
    board.write("lamp", ann, demand)
    saves.push(board.save())
  }

  for text in saves {
    var board = lamp_at(low)
    expect board.restore(with_header(body_of(text).replace("0.5", `\"Infinity\"`))) == []
    expect_unreadable(low, with_header(body_of(text).replace("0.5", `\"NaN\"`)))
  }
}

test "another version's save is refused" {
  expect_unreadable<Int>(0, first_format.replace("ranked/1/", "ranked/2/"))
}

test "deeply nested JSON is refused" {
  nest = "[".repeat(100_000) + "]".repeat(100_000)
  expect_unreadable<Int>(0, with_header(`{"targets":[],"more":` + nest + "}"))
  expect_unreadable<Int>(0, with_header(body_of(first_format).replace("80", nest)))
}

test "a spliced text with the right checksum is refused, or gives a board that works" (
  from: u16,
  to: u16,
  inserted: Text,
) {
  body = body_of(first_format)
  text = with_header(body[..from % body.size] + inserted + body[to % body.size..])
  var board = new_room()
  _ = board.restore(text) catch refusal {
    expect refusal == :unreadable_save and board.save() == new_room().save()
    return
  }

  expect board.decide(minute(1)).decisions.keys() == ["pump", "lamp"]
}

data Scene { parts: List<Scene> }
Scene is Ordered
Scene is Json

fn nested_scenes(count: Int) -> Scene {
  var scene = Scene { parts: [] }
  for _ in 1..count { scene = Scene { parts: [scene] } }
  scene
}

test "a value is saved if it's shallow enough to be read back" {
  expect_read_as(nested_scenes(256), nested_scenes(256))
  too_deep = lamp_at(nested_scenes(257))
  sim.allow_panics(1)
  expect tasks.isolated(() => too_deep.save()) fails tasks.StopReport { .. }
}

test "a saved value that's nested too deeply is refused" {
  scene = nested_scenes(256)
  body = body_of(lamp_at(scene).save())
  expect_unreadable(scene, with_header(body.replace(`\"parts\":[]`, `\"parts\":[{\"parts\":[]}]`)))
}
