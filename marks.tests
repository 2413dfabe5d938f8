type Step = add | change | undo | keep
type SmallRoom = Int where 0 <= it <= 4

type PlainMark { since: Int = 0, is_good: Bool = true }

test "the counts agree with a plain count for each mark" (room: SmallRoom, steps: List<Step>) {
  var marks = Marks.new(room), plain = List<PlainMark>()
  for step in steps {
    match step {
      :add => {
        marks.add(proof_only(Position { changes: marks.now() }))
        plain.push(PlainMark {})
      }
      :change => {
        marks.count_change()
        for edit mark in plain {
          mark.since += 1
          if mark.since > room { mark.is_good = false }
        }
      }
      :undo | :keep => if plain.pop() is some(closed) {
        if step is :undo and closed.is_good {
          marks.take_back()
          for edit mark in plain { mark.since -= closed.since }
        }

        marks.close()
      }
    }

    good = plain.filter(mark => mark.is_good)
    expect marks.open() == plain.size and marks.is_any_good == (plain.last()?.is_good else false)
    expect marks.reach == (good.first()?.since else 0)
      and marks.since == (good.last()?.since else 0)
  }
}
