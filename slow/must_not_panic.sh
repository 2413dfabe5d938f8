#!/bin/sh
# Releases a program that has `must not panic` and makes every call. It proves the package again for
# each type of value, which takes minutes the first time. Run it from the top folder.
set -e
package=$PWD
program=$(mktemp -d)
trap 'rm -rf "$program"' EXIT
stet new "$program" tool empty > /dev/null
cd "$program"
stet add "$package" scratch/refill

cat > src/main.stet <<'END'
must not panic

import scratch/refill { Table }

fn show<T: Owned + Copy + Shown>(first: T, second: T) {
  var grid = Table.new(10, 10, first, room: 1)
  grid.fill(first)
  grid.set(3, 4, second)
  grid.set(5, 6, second)
  grid.fill_row(3, first)
  grid.fill_column(2, second)
  grid.set(1, 2, first)
  grid.erase(1, 2)
  grid.compact()
  grid.mark()
  grid.mark()
  grid.set(3, 4, second)
  grid.keep()
  Console.print("{grid.open_marks()} {grid.written_since_mark().size}")
  grid.undo()
  Console.print("{grid.at(3, 4)} {grid.is_written(5, 6)} {grid.written().size}")
  if grid.get(1, 2) is some(value) { Console.print("{value}") }
}

fn main() {
  show<Int>(1, 2)
  show<Text>("a", "b")
}
END

stet release
test "$(out/main | xargs)" = "1 1 1 true 1 2 1 1 a true 1 b"
