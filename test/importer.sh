#!/bin/sh
# Releases an ordinary program that imports the package, and checks that it has nothing to prove.
# A `pub` function with a `proved require` would make it spend a minute on the package's proofs.
set -e
package=$PWD
program=$(mktemp -d)
trap 'rm -rf "$program"' EXIT
stet new "$program" tool empty > /dev/null
cd "$program"
stet add "$package" scratch/refill

cat > src/main.stet <<'END'
import scratch/refill { Table }

fn main() {
  var grid = Table.new(10, 10, 0.5, room: 1)
  grid.fill(1.5)
  grid.set(3, 4, 2.5)
  grid.set(5, 6, 3.5)
  grid.fill_row(3, 4.5)
  grid.fill_column(2, 5.5)
  grid.set(3, 4, 7.5)
  grid.erase(3, 4)
  grid.compact()
  grid.mark()
  grid.mark()
  grid.set(5, 6, 6.5)
  grid.keep()
  Console.print("{grid.open_marks()} {grid.written_since_mark().size}")
  grid.undo()
  Console.print("{grid.at(3, 4)} {grid.is_written(5, 6)} {grid.written().size}")
}
END

stet release > report
if grep '^Proved' report; then exit 1; fi
test "$(out/main | xargs)" = "1 1 4.5 true 1"
