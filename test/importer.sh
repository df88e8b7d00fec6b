#!/bin/sh
# Programs that import the package are proved, released and run, whatever type of value they hold.
. "$(dirname "$0")/support/app.sh"

prove_and_release() {
  stet accept
  stet prove

  # No list of types is complete. But if the package leaves an importer nothing to prove, no type
  # can fail a proof.
  stet prove --json >proved.json
  grep -q '"all_claims":\[\]' proved.json || fail "an importer is left some of the package's claims"

  stet release
}

cat >src/color.stet <<'END'
import json { Json }

pub data Color { hue: u8, level: F64 }
pub Color is Ordered
pub Color is Json
END

# What has to be proved depends on which calls a program makes. This one restores values with floats
# inside them, and never writes or decides.
cat >src/main.stet <<'END'
import home/ranked { Board }
import json { Json }
import ./color { Color }

fn restart<V: Ordered + Copy + Owned + Json>(level: V) {
  var board = Board<V>.new()
  board.add_target("lamp", level)
  if board.restore(board.save()) != [] { panic("the lamp was skipped") }
}

fn main() {
  restart<(Int, F64)>((0, 0.0))
  restart<(F64, F64)>((0.0, 0.0))
  restart<(Bool, F64)>((false, 0.0))
  restart<[F64; 3]>([0.0; 3])
  restart<List<F64>>([0.0])
  restart(Color { hue: 0, level: 0.0 })
}
END
prove_and_release
"$program"

# This one makes every call, on a board and on a lone target.
cat >src/main.stet <<'END'
import home/ranked { Board, Hold, Source, Target }
import json { Json }
import ./color { Color }

const ann = Source { name: "Ann", priority: 30 }

type Celsius = Decimal(2)
type Fraction = F64 where 0.0 <= it <= 1.0

data Band { low: F32, high: F32 } where low <= high
Band is Ordered
Band is Json

data Scene { level: F64, parts: List<Scene> }
Scene is Ordered
Scene is Json

// This can't be saved.
type Gear { number: Int }
Gear is Ordered

fn use_board<V: Ordered + Copy + Owned>(off: V, on: V) -> Board<V> {
  now = Clock.now()
  var board = Board<V>.new()
  board.add_target("fan", off, Hold { off, priority: 50, min_on: 5m })
  board.add_group("all", ["fan"])
  board.write("all", ann, :range(off, on))
  board.write("fan", ann, :value(on), until: now + 1m)
  extended = board.extend("all", ann, now, 10m)
  if not board.has("all") or extended != board.targets_of("all") { panic("the fan wasn't reached") }
  if board.decide(now + 2m).decisions["fan"].value != on { panic("the fan isn't on") }
  board.release("all", ann)
  board.release_everywhere(ann)
  board
}

fn use_target<V: Ordered + Copy + Owned>(off: V, on: V) {
  now = Clock.now()
  var fan = Target<V>.new(off, Hold { off, priority: 50, min_on: 5m })
  fan.write(ann, :value(on), until: now + 1m)
  if not fan.extend(ann, now, 10m) or fan.decide(now + 2m).value != on { panic("the fan isn't on") }
  fan.release(ann)
}

fn use_unsaved<V: Ordered + Copy + Owned>(off: V, on: V) {
  use_target(off, on)
  _ = use_board(off, on)
}

fn use_saved<V: Ordered + Copy + Owned + Json>(off: V, on: V) {
  use_target(off, on)
  text = use_board(off, on).save()
  var board = Board<V>.new()
  board.add_target("fan", off, Hold { off, priority: 50, min_on: 5m })
  if board.restore(text) != [] or board.save() != text { panic("the save wasn't restored") }
  board.write("fan", ann, :value(on))
  if board.decide(Clock.now()).decisions["fan"].value != on { panic("the fan isn't on") }
}

fn main() {
  use_saved<Int>(0, 80)
  use_saved<Bool>(false, true)
  use_saved<Text>("", "warm")
  use_saved<Celsius>(0.00, 21.50)
  use_saved<F64>(0.0, 21.5)
  use_saved<(F64, Int)>((0.0, 0), (21.5, 1))
  use_saved<(Int, F64)>((0, 0.0), (1, 21.5))
  use_saved<(F64, F64)>((0.0, 0.0), (1.0, 21.5))
  use_saved<(Bool, F64)>((false, 0.0), (true, 21.5))
  use_saved<i128>(0, 80)
  use_saved<Fraction>(0.0, 0.5)
  use_saved<[F64; 3]>([0.0; 3], [0.5; 3])
  use_saved<[F64; 64]>([0.0; 64], [0.5; 64])
  use_saved<List<F64>>([0.0], [21.5])
  use_saved<List<(Text, List<F64>)>>([], [("warm", [21.5])])
  use_saved(Box.of(0.0), Box.of(21.5))
  use_saved(Color { hue: 0, level: 0.0 }, Color { hue: 1, level: 0.5 })
  use_saved(Band { low: 0.0, high: 0.0 }, Band { low: 0.0, high: 0.5 })
  dark = Scene { level: 0.0, parts: [] }
  use_saved(dark, Scene { level: 0.5, parts: [dark] })
  use_unsaved<Duration>(0s, 5m)
  use_unsaved(Gear { number: 0 }, Gear { number: 1 })
}
END
prove_and_release
"$program"
