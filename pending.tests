type Slot = Int where 0 <= it < 4
type Step = push(Slot) | push_twice(Slot) | erase(Slot) | drop_newest | take_oldest
type SmallRoom = Int where 1 <= it <= 6

fn last_index(changes: [(u32, Text?)], slot: Int) -> Int {
  changes.find_last_where(change => change.0 == slot) else no_change
}

test "the ring agrees with a plain list, as it goes round" (room: SmallRoom, steps: List<Step>) {
  var pending = Pending<Text>.new(4, room), plain = List<(u32, Text?)>()
  for number, step in steps {
    match step {
      :push(slot) | :push_twice(slot) => for time in 0..1 + Int(step is :push_twice(_)) {
        if plain.size > room { expect pending.take_oldest() == plain.remove(0) }
        pending.push(u32(slot), "{number}.{time}")
        plain.push((u32(slot), "{number}.{time}"))
      }
      :erase(slot) => {
        if plain.size > room { expect pending.take_oldest() == plain.remove(0) }
        pending.push(u32(slot), none)
        plain.push((u32(slot), none))
      }
      :drop_newest => if plain.pop() is not none { pending.drop_newest() }
      :take_oldest => if not plain.is_empty() { expect pending.take_oldest() == plain.remove(0) }
    }

    expect pending.size == plain.size
    for slot in 0..4 {
      last_erase = plain.find_last_where(change => change.0 == slot and change.1 is none)
      expect pending.newest(slot) == last_index(plain, slot)
      expect pending.newest_erase(slot) == (last_erase else no_change)
    }

    for index, (slot, value) in plain {
      expect pending.slot(index) == slot and pending.is_erase(index) == (value is none)
      if value is some(text) { expect pending.value(index) == text }
      expect pending.previous(index) == last_index(plain[..index], slot)
    }
  }
}

test "a ring that's emptied again and again only uses its first places" {
  var pending = Pending<Int>.new(4, 100)
  for value in 0..50 {
    pending.push(3, value)
    expect pending.take_oldest() == (3, value)
  }

  expect pending.slots.count(slot => slot != 0) == 1
}
