#!/bin/sh
# A program that restores a board of values with floats inside them is proved and released, whether
# or not it goes on to write and decide.
. "$(dirname "$0")/support/app.sh"

for rest in '' 'board.write("lamp", Source { name: "Ann", priority: 30 }, :value(level))
  _ = board.decide(Clock.now())'; do
  cat >src/main.stet <<END
import home/ranked { Board${rest:+, Source} }
import json { Json }

data Color { hue: u8, level: F64 }
Color is Ordered
Color is Json

fn restart<V: Ordered + Copy + Owned + Json>(level: V) {
  var board = Board<V>.new()
  board.add_target("lamp", level)
  Console.print("{board.restore(board.save())}")
  $rest
}

fn main() {
  restart<(Int, F64)>((0, 0.0))
  restart<(F64, F64)>((0.0, 0.0))
  restart<(Bool, F64)>((false, 0.0))
  restart<[F64; 3]>([0.0, 0.0, 0.0])
  restart<List<F64>>([0.0])
  restart(Color { hue: 0, level: 0.0 })
}
END
  stet accept
  stet prove
  stet release
  printed=$("$program")
  expect_same "$(echo "$printed" | tr '\n' ' ')" "[] [] [] [] [] [] "
done
