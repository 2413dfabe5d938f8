// The terms that the journal's claims are written in. They're about `latest`, which has the place
// of each slot's latest entry, as if the table kept a stamp for every slot and never retired one.
//
// The private modules' claims and spec functions never call ordinary code, even to get a size. An
// importer's proofs don't take such code to return, and `must not panic` would then fail there.
// slow/must_not_panic.sh checks that.

part of journal

// The limit that README.md promises. It's apart from `pace`, so that raising that breaks the proof.
const most_steps_per_turn = 8

// Whether the call has done no more than this many turns of upkeep. A turn renews a few entries or
// other holders of stamps, and takes a few steps of tidying.
pub spec fn takes_turns(turns: Int) -> Bool {
  most_steps = most_steps_per_turn * turns
  Journal.renew_one.calls.size + Journal.sweep_one.calls.size <= most_steps
    and Entries.renew_bucket.calls.size <= most_steps
    and Journal.join_one.calls.size + Journal.link_one.calls.size <= most_steps
}

// What holds between calls. The last part says that no quick write skips a turn of renewal.
pub spec fn Journal.is_ready(self) -> Bool {
  @is_sound()
    and @is_on_schedule()
    and @quick_writes_below <= (if @cursor > 0 { 0 } else { @passes.must_start_at - 1 })
}

// What holds even between the steps of a pass.
pub spec fn Journal.is_sound(self) -> Bool {
  @entries.is_sound()
    and @is_laid_out()
    and @tracks_latest()
    and @is_swept_in_time()
    and @allows_shortcuts()
    and @has_true_links()
}

spec fn Journal.is_laid_out(self) -> Bool {
  pass_margin = @entries.place_total() - @passes.must_start_at
  @entries.place_total() == pace * pass_margin
    and @shape.used_slot_count() + 2 <= (pace - 2) * pass_margin
    and @entries.cell_slots == @shape.cell_slots
    and @latest.size == @shape.cell_slots + @fills.size
    and 1 <= @passes.may_start_at <= @passes.must_start_at
    and @kept <= @cursor <= @entries.size <= @entries.place_total() < 1 << 32
    and @links.size == @entries.place_total()
    and @linked <= @entries.size
    and @join_before <= @entries.size
}

// `latest` agrees with the entries and with the areas' stamps, and a write is in effect only if
// it's its cell's latest and can be found.
spec fn Journal.tracks_latest(self) -> Bool {
  (every slot, place in @latest {
    place == no_place or (@is_in_use(place) and @entries.slot_at(place) == slot)
  })
    and (every area, fill in @fills { @entries.stamped_place(fill.stamp) == @fill_place(area) })
    and every place in 0..@entries.size {
      slot = @entries.slot_at(place)
      (if @is_in_use(place) { @shape.uses_slot(slot) or slot == no_slot })
        and (if @entries.is_findable(place) { @is_in_use(place) and slot < @shape.cell_slots })
        and if @is_in_effect(place) { @latest_of(slot) == place and @entries.is_findable(place) }
    }
}

// The sweep covers every holder of a stamp, and none has one that's old enough to look new again.
// If the whole table's stamp has retired, it was the last to, so it beats any other that has.
spec fn Journal.is_swept_in_time(self) -> Bool {
  @sweep.holders == @fills.size + @entries.bucket_total()
    and @sweep.spare_stamps + @entries.place_total() < 1 << 32
    and @entries.lag(@fills[whole_area].stamp) == 1
    and (every area, fill in @fills { @entries.lag(fill.stamp) <= @sweep.most_lag(area) })
    and every bucket in 0..@entries.bucket_total() {
      @entries.bucket_lag(bucket) <= @sweep.most_lag(@fills.size + bucket)
    }
}

// What the fields that allow a shortcut say about the entries.
spec fn Journal.allows_shortcuts(self) -> Bool {
  @quick_reads_below <= @entries.early_total()
    and (@list_from <= @kept or @cursor <= @list_from <= @entries.size)
    and every place in 0..@entries.size {
      area = @entries.slot_at(place) - @shape.cell_slots
      (if @is_in_effect(place) { place >= @list_from })
        and if @is_in_use(place) and 0 <= area < @fills.size {
          @quick_reads_below == 0
            and (@fill_kinds is :any_kind
              or (@fill_kinds is :rows_only and 1 <= area <= @shape.rows))
            and (area != whole_area or place < @list_from)
        }
    }
}

// No link leads back past a write that's in effect. One that a pass has yet to reach only counts as
// far back as the cursor.
spec fn Journal.has_true_links(self) -> Bool {
  every place, gap_start in @links {
    every skipped in Int(gap_start)..=place {
      if place < @kept or (@cursor <= skipped and place < @linked) { not @is_in_effect(skipped) }
    }
  }
}

pub spec fn Journal.entry_total(self) -> Int { @entries.size }

spec fn Journal.has_link(self, place: Int) -> Bool { place < @kept or @cursor <= place < @linked }

spec fn Journal.is_in_use(self, place: Int) -> Bool {
  0 <= place < @kept or @cursor <= place < @entries.size
}

spec fn Journal.latest_of(self, slot: Int) -> Int { @latest.get(slot) else no_place }

spec fn Journal.fill_place(self, area: Int) -> Int { @latest_of(@shape.cell_slots + area) }

spec fn Journal.age_of_fill(self, area: Int) -> Int {
  require 0 <= area < @fills.size

  if @fill_place(area) != no_place { return @entries.size - @fill_place(area) }
  @entries.size + @entries.lag(@fills[area].stamp)
}

spec fn Journal.row_fill_place(self, slot: Int) -> Int { @fill_place(1 + @shape.row_of(slot)) }

spec fn Journal.column_fill_place(self, slot: Int) -> Int {
  @fill_place(1 + @shape.rows + @shape.column_of(slot))
}

// The place of the last fill that covered the cell.
spec fn Journal.covered_at(self, slot: Int) -> Int {
  max(@fill_place(whole_area), max(@row_fill_place(slot), @column_fill_place(slot)))
}

// Whether the place has a write that no fill has hidden.
spec fn Journal.is_in_effect(self, place: Int) -> Bool {
  slot = @entries.slot_at(place)
  @is_in_use(place) and slot < @shape.cell_slots and place > @covered_at(slot)
}

// The rest is what a user can see of a cell.

pub spec fn Journal.shows_write(self, slot: Int) -> Bool { @latest_of(slot) > @covered_at(slot) }

// Written cells are listed in the order of this number.
pub spec fn Journal.list_rank(self, slot: Int) -> Int { @latest_of(slot) }

// The area whose fill covered the cell last.
spec fn Journal.covering_area(self, slot: Int) -> Int {
  if @covered_at(slot) == @fill_place(whole_area) { return whole_area }
  if @covered_at(slot) == @row_fill_place(slot) { return 1 + @shape.row_of(slot) }
  1 + @shape.rows + @shape.column_of(slot)
}

// The value of that fill, which shows unless a write is in effect.
pub spec fn Journal.ground(self, slot: Int) -> T? {
  area = @covering_area(slot)
  if 0 <= area < @fills.size { some(@fills[area].value) } else { none }
}

pub spec fn Journal.shown(self, slot: Int) -> T? {
  if @shows_write(slot) { @entries.value_at(@latest_of(slot)) } else { @ground(slot) }
}

spec fn Journal.agrees_at(self, slot: Int, before: Journal<T>) -> Bool {
  identical(@shown(slot), before.shown(slot))
    and identical(@ground(slot), before.ground(slot))
    and @shows_write(slot) == before.shows_write(slot)
}

// No read can tell the two journals apart, even after an erase.
pub spec fn Journal.reads_like(self, before: Journal<T>) -> Bool {
  every slot in 0..@shape.cell_slots {
    if @shape.is_cell(slot) { @agrees_at(slot, before) }
  }
}

// The same, except that each cell which `changed` covers now has this value.
pub spec fn Journal.reads_like_after(self, before: Journal<T>, changed: Int, value: T) -> Bool {
  every slot in 0..@shape.cell_slots {
    if @shape.is_cell(slot) {
      if @shape.covers(changed, slot) {
        identical(@shown(slot), some(value))
          and @shows_write(slot) == (changed == slot)
          and if changed == slot { identical(@ground(slot), before.ground(slot)) }
      } else {
        @agrees_at(slot, before)
      }
    }
  }
}

// The same as `reads_like`, except that the erased cell has no write.
pub spec fn Journal.reads_like_without(self, before: Journal<T>, erased: Int) -> Bool {
  every slot in 0..@shape.cell_slots {
    if @shape.is_cell(slot) {
      if slot == erased {
        identical(@ground(slot), before.ground(slot)) and not @shows_write(slot)
      } else {
        @agrees_at(slot, before)
      }
    }
  }
}

// The cells that are still written are in the same order, and a newly written one is after them.
pub spec fn Journal.keeps_order(self, before: Journal<T>) -> Bool {
  every a in 0..@shape.cell_slots {
    every b in 0..@shape.cell_slots {
      if @shape.is_cell(a)
          and @shape.is_cell(b)
          and @shows_write(a)
          and @shows_write(b)
          and before.shows_write(a)
          and (not before.shows_write(b) or before.list_rank(a) < before.list_rank(b)) {
        @list_rank(a) < @list_rank(b)
      }
    }
  }
}

// The highest stamp that this pass could wrap around to, if nothing more were added.
spec fn Journal.most_kept(self) -> Int { @kept + count_from(@latest, @cursor) }

spec fn count_from(places: [Int], start: Int) -> Int { places.count(place => place >= start) }

spec fn Journal.is_on_schedule(self) -> Bool {
  if @cursor > 0 {
    @cursor < @entries.size and @finishes_in_time(0)
  } else {
    @entries.size < @passes.must_start_at
  }
}

// What holds once a change has added its entry, and before it has had its turn of renewal.
spec fn Journal.can_catch_up(self) -> Bool {
  if @cursor > 0 { @finishes_in_time(pace) } else { @entries.size <= @passes.must_start_at }
}

// Whether the pass will end before the journal is full, and keep few enough entries for the next
// pass to do so too. It's about to look at `owed` entries, and then gains `pace - 1` on each new
// one.
spec fn Journal.finishes_in_time(self, owed: Int) -> Bool {
  ahead = @entries.size - @cursor - owed
  ahead < (pace - 1) * (@entries.place_total() - @entries.size)
    and max(ahead, 0) <= (pace - 1) * (@passes.must_start_at - 1 - @most_kept())
}

// A pass starts with at most one entry to keep for each slot that's used.
proof fn keeps_one_for_each_slot<T: Owned>(journal: Journal<T>) {
  require journal.is_laid_out(), journal.tracks_latest()
  claim count_from(journal.latest, 0) <= journal.shape.used_slot_count()

  only_used_slots_count(journal.shape, journal.latest)
}

// What `latest` becomes when a pass moves or frees the slot's entry at `from`.
spec fn renewed_places(places: [Int], slot: Int, from: Int, to: Int) -> [Int] {
  require 0 <= slot < places.size

  places.with_item_at(slot, if places[slot] == from { to } else { places[slot] })
}

proof fn count_after_renewal(places: [Int], slot: Int, from: Int, to: Int) {
  require 0 <= slot < places.size
  claim if to <= from {
    count_from(renewed_places(places, slot, from, to), from + 1) + Int(places[slot] == from)
      <= count_from(places, from)
  }
}
