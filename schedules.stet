// Keeps the counts that say when a journal's next pass of renewal and next round of tidying are
// due. Time is told by the journal's size. upkeep.stet reports to these, and starts the work.

// Neither kind of work waits for fewer new entries than this.
pub const least_growth = 64

// A pass waits until the journal has grown to this many times what the last one kept. Waiting until
// it's nearly full would be correct too, but a short journal stays in the cache, and is quick to
// list.
const growth_factor = 2

pub type PassSchedule {
  pub readonly may_start_at: Size,   // A fill starts a pass once there are this many entries.
  pub readonly must_start_at: Size,  // Any change does, since a later pass might not end in time.

  // How many writes were erased or found hidden since the last pass started.
  pub readonly waste: u32 = 0,
}

internal inline fn PassSchedule.new(must_start_at: Size) -> PassSchedule {
  PassSchedule { may_start_at: min(least_growth, must_start_at), must_start_at }
}

internal inline fn PassSchedule.count_waste(edit self) { @waste = @waste.saturating_add(1) }

internal inline fn PassSchedule.forget_waste(edit self) { @waste = 0 }

// Whether about half of the entries are known to be waste. Then a pass needs no sample, and doesn't
// wait for the journal to grow.
internal inline fn PassSchedule.is_wasteful(self, size: u32) -> Bool {
  @waste > (Int(size) + least_growth) / 2
}

// Waits for the journal to grow by a quarter, but not past `crowded_at` if it's still below that.
internal inline fn PassSchedule.put_off(edit self, size: u32, crowded_at: Size) {
  @may_start_at = min(Int(size) + size / 4 + least_growth, @must_start_at)
  if size < crowded_at { @may_start_at = min(@may_start_at, crowded_at) }
}

internal inline fn PassSchedule.finish(edit self, kept: u32) {
  @may_start_at = min(growth_factor * Int(kept) + least_growth, @must_start_at)
}

pub type RoundSchedule {
  pub readonly due_at: u32 = least_growth,  // A round may start once there are this many entries.
  pub readonly is_under_way: Bool = false,

  // How many changes since the last round or pass give a reason for the next round. Those are
  // fills, erases of writes that have no link yet, and idle changes.
  demand: u32 = 0,
  hiding: Hiding = :nothing,
}

// Whether a fill may have hidden writes since the last round started, and if so, whether one has
// come since a round was last put off.
type Hiding = nothing | earlier | lately

// A round waits one entry longer for each write that the last one found. A change that adds no
// entry counts as this many, so the next round is due by the time half of those writes are erased.
const entries_per_hastening = 2

internal inline fn RoundSchedule.new() -> RoundSchedule { RoundSchedule {} }

internal inline fn RoundSchedule.may_have_hidden(self) -> Bool { @hiding is not :nothing }

internal inline fn RoundSchedule.count_fill(edit self) {
  @count_demand()
  @hiding = :lately
}

internal inline fn RoundSchedule.count_demand(edit self) { @demand = @demand.saturating_add(1) }

// Brings the next round forward, for a change that adds no entry.
internal inline fn RoundSchedule.hasten(edit self) {
  @due_at = @due_at.saturating_sub(entries_per_hastening)
}

// The more writes in effect a round finds, the longer the next one waits.
internal inline fn RoundSchedule.count_found_write(edit self) {
  @due_at = @due_at.saturating_add(1)
}

// Whether a round that's due starts without a sample, so that none can put it off forever. Until
// the demand is half of the new entries, erasing the rest takes far longer than linking them. And
// once fills have stopped, one round is all that it takes.
internal inline fn RoundSchedule.is_urgent(self, unlinked: u32) -> Bool {
  @demand >= unlinked / 2 or @hiding is :earlier
}

internal inline fn RoundSchedule.wait_from(edit self, size: u32) {
  @due_at = size.saturating_add(least_growth)
}

internal inline fn RoundSchedule.put_off(edit self, unlinked: u32) {
  @due_at = @due_at.saturating_add(unlinked / 4)
  if @hiding is :lately { @hiding = :earlier }
}

internal inline fn RoundSchedule.start(edit self) {
  @is_under_way = true
  @hiding = :nothing
}

internal inline fn RoundSchedule.finish(edit self, size: u32) {
  @is_under_way = false
  @demand = 0
  @due_at = max(@due_at, size.saturating_add(least_growth))
}

// A pass has just done a round's job, except for any erases that it left without links.
internal inline fn RoundSchedule.follow_pass(edit self, size: u32, unlinked_erases: u32) {
  @demand = unlinked_erases
  @wait_from(size)
}
