type Count = u32 where it <= 120
type Step = retire(Count) | sweep

test "no holder's stamp gets older than the spare stamps allow" (steps: List<Step>) {
  var sweep = Sweep.new(3, 100), ages = [1; 3]
  for step in steps {
    match step {
      :sweep => ages[sweep.next_holder()] = 1
      :retire(count) => if sweep.can_retire(count) {
        sweep.retire(count)
        for edit age in ages { age += count }
      }
    }

    expect ages.all(age => age <= 100)
  }
}

test "a finished sweep lets more stamps retire" {
  var sweep = Sweep.new(3, 100)
  sweep.retire(99)
  for holder in 0..3 {
    expect sweep.is_due() and not sweep.can_retire(1)
    expect sweep.next_holder() == holder
  }

  expect not sweep.is_due() and sweep.can_retire(99)
}
