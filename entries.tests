pub fn bucket_stamps(entries: Entries<Int>) -> List<u32> {
  entries.buckets.map(bucket => bucket.newest)
}

test "no two laps share more than one bit" {
  for lap, bits in lap_bits {
    expect bits.count_ones() == 3
    expect lap_bits[..lap].all(other => (bits & other).count_ones() <= 1)
  }
}

test "a bucket never has more cells than a walk can reach" {
  cells = each(1, 155, 156, 310, 311, 155 * 64, 155 * 64 + 1)
  expect Entries.new(cells, cells, 1, 0).buckets.size * 155 >= cells
}

test "every cell of a full bucket is found, however often some are written again" {
  var entries = Entries.new(155 * 64, 155 * 64, 1, 0)
  for lap in 0..155 { entries.add_write(u32(64 * lap), lap) }
  for step in 0..100 { entries.add_write(u32(64 * (77 + step % 3)), 77 + step % 3) }

  expect entries.size < entries.early.size and entries.find(1, 0) is none
  for lap in 0..155 {
    expect entries.value(try entries.find(u32(64 * lap), 0)) == lap
  }
}

test "an entry is found where it was moved to, whether that's early or late" {
  var entries = Entries<Text>.new(8, 8, 4, "")
  from = each(0..8)
  to = each(0..=from)
  for slot in 0..=from { entries.add_write(u32(slot), "{slot}") }
  for place in to..from { entries.free_write(u32(place)) }
  entries.move_write(u32(from), u32(to))

  expect entries.find(u32(from), 0) == u32(to) and entries.value(to) == "{from}"
  for slot in 0..from { expect (entries.find(u32(slot), 0) is none) == (slot >= to) }
}

test "a bucket that was swept doesn't get an old stamp back from its chain" {
  var entries = Entries.new(4, 8, 4, 0)
  for slot in 0..4 { entries.add_write(u32(slot), 666) }
  entries.retire_all()
  expect entries.find(0, 0) is none

  entries.add_write(0, 1)
  for bucket in 0..4 { entries.renew_bucket(bucket) }
  expect entries.find(0, 0) == 0
  entries.free_write(0)
  expect entries.buckets.all(bucket => bucket.newest == entries.last_retired())
}

test "freeing an entry doesn't let a chain have a second leftover" {
  var entries = Entries.new(155 * 64, 155 * 64, 1, 0)
  for lap in 0..155 { entries.add_write(u32(64 * lap), lap) }
  for lap in 1..20 {
    entries.free_write(u32(lap))
    entries.add_write(64 * 77, 77)
    entries.add_write(u32(64 * lap), lap)
    expect entries.find(0, 0) == 0
  }
}

test "late entries that move into a full bucket don't push its oldest cells out of reach" {
  var entries = Entries.new(155 * 64, 155 * 64, 1, 0)
  late = u32(entries.early.size)
  for lap in 0..155 { entries.add_write(u32(64 * lap), lap) }
  while entries.size < late { entries.add_fill(155 * 64) }
  for lap in 150..155 { entries.add_write(u32(64 * lap), -lap) }
  for moved in u32(0)..5 { entries.move_write(late + moved, 155 + moved) }
  entries.truncate(160)

  for lap in 0..155 {
    expect entries.value(try entries.find(u32(64 * lap), 0)) == if lap < 150 { lap } else { -lap }
  }
}

test "an erased entry is neither found nor visited, whether it's early or late" {
  var entries = Entries.new(8, 8, 4, 0), visited = List<Int>()
  erased = each(0..8)
  for slot in 0..8 { entries.add_write(u32(slot), slot) }
  entries.erase_write(u32(erased))

  for slot in 0..8 {
    expect (entries.find(u32(slot), 0) is none) == (slot == erased)
  }

  entries.each_write(0, 8, 8, (_, _, value) => visited.push(value))
  expect visited == List.filled_by(8, slot => slot).filter(slot => slot != erased)
}
