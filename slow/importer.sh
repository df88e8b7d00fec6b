#!/bin/sh
# A program that makes every call on a board and on a lone target is proved and released, for each of
# these types of value. Run it after changing a claim. It takes a few minutes.
. "$(dirname "$0")/../test/support/app.sh"

cat >src/main.stet <<'END'
import home/ranked { Board, Hold, Source, Target }
import json { Json }

const ann = Source { name: "Ann", priority: 30 }

type Celsius = Decimal(2)

// This can't be saved.
type Gear { number: Int }
Gear is Ordered

fn use_board<V: Ordered + Copy + Owned>(off: V, on: V) -> Board<V> {
  now = Clock.now()
  var board = Board<V>.new()
  board.add_target("fan", off, Hold { off, priority: 50, min_on: 5m })
  board.add_group("all", ["fan"])
  board.write("all", ann, :range(off, on))
  board.write("fan", ann, :value(on), until: now + 1m)
  extended = board.extend("all", ann, now, 10m)
  if not board.has("all") or extended != board.targets_of("all") { panic("the fan wasn't reached") }
  if board.decide(now + 2m).decisions["fan"].value != on { panic("the fan isn't on") }
  board.release("all", ann)
  board.release_everywhere(ann)
  board
}

fn use_target<V: Ordered + Copy + Owned>(off: V, on: V) {
  now = Clock.now()
  var fan = Target<V>.new(off, Hold { off, priority: 50, min_on: 5m })
  fan.write(ann, :value(on), until: now + 1m)
  if not fan.extend(ann, now, 10m) or fan.decide(now + 2m).value != on { panic("the fan isn't on") }
  fan.release(ann)
}

fn use_unsaved<V: Ordered + Copy + Owned>(off: V, on: V) {
  use_target(off, on)
  _ = use_board(off, on)
}

fn use_saved<V: Ordered + Copy + Owned + Json>(off: V, on: V) {
  use_target(off, on)
  text = use_board(off, on).save()
  var board = Board<V>.new()
  board.add_target("fan", off, Hold { off, priority: 50, min_on: 5m })
  if board.restore(text) != [] or board.save() != text { panic("the save wasn't restored") }
}

fn main() {
  use_saved<Int>(0, 80)
  use_saved<Bool>(false, true)
  use_saved<Text>("", "warm")
  use_saved<Celsius>(0.00, 21.50)
  use_saved<F64>(0.0, 21.5)
  use_saved<(F64, Int)>((0.0, 0), (21.5, 1))
  use_unsaved(Gear { number: 0 }, Gear { number: 1 })
}
END
stet accept
stet prove
stet release
"$program"
