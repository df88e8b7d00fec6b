#!/bin/sh
# A program that imports this package proves its types' claims and its `proved require`s again, for
# its own type of value. So a claim that only suits Ints can stop that program's release. This checks
# that none does. Run it after changing a claim. It takes a minute or two.
set -eu

package=$(cd "$(dirname "$0")/.." && pwd)
folder=$(mktemp -d)
trap 'rm -rf "$folder"' EXIT

stet new "$folder/app" tool empty >/dev/null
cd "$folder/app"
stet add "$package" home/ranked >/dev/null
rm -f src/main.tests
cat >src/main.stet <<'END'
import home/ranked { Board, Hold, Source }
import json { Json }

type Celsius = Decimal(2)

// This can't be saved.
type Gear { number: Int }
Gear is Ordered

fn call_everything<V: Ordered + Copy + Owned>(off: V, on: V) {
  ann = Source { name: "Ann", priority: 30 }
  var board = Board<V>.new()
  board.add_target("fan", off, Hold { off, priority: 50, min_on: 5m })
  board.add_group("all", ["fan"])
  board.write("all", ann, :value(on))
  Console.print("{board.extend("all", ann, Clock.now(), 10m).size}")
  Console.print("{board.decide(Clock.now()).decisions.size}")
  board.release("all", ann)
  board.release_everywhere(ann)
}

fn restart<V: Ordered + Copy + Owned + Json>(off: V) {
  var board = Board<V>.new()
  board.add_target("fan", off)
  Console.print("{board.restore(board.save())}")
}

fn main() {
  call_everything<Celsius>(0.00, 21.50)
  call_everything<F64>(0.0, 21.5)
  call_everything<(F64, Int)>((0.0, 0), (21.5, 1))
  call_everything(Gear { number: 0 }, Gear { number: 1 })
  restart<Celsius>(0.00)
  restart<F64>(0.0)
  restart<(F64, Int)>((0.0, 0))
}
END
stet prove
