// Schedules the renewal of retired stamps.
//
// Emptying a journal retires all of its stamps at once, and leaves them in their holders. Stamps
// count round in 32 bits, so a retired one that was left for too long would look new again. Before
// then, a sweep goes through the holders, a few at a time, and changes each retired stamp to the
// one that retired last.

pub type Sweep {
  pub readonly holders: Size,
  pub readonly spare_stamps: u32,  // How many stamps are left over when the journal is full.
  swept: Size = 0,

  // A retired stamp that's still held is one of the last `lag` that retired.
  lag: u32 = 1,
  swept_lag: u32 = 1,  // The same, for the holders that this sweep has reached.
} where swept < holders and 1 <= swept_lag <= lag <= spare_stamps

pub fn Sweep.new(holders: Size, spare_stamps: u32) -> Sweep {
  require holders > 0, spare_stamps > 0

  Sweep { holders, spare_stamps }
}

pub fn Sweep.can_retire(self, count: u32) -> Bool { count <= @spare_stamps - @lag }

pub fn Sweep.retire(edit self, count: u32) {
  require @can_retire(count)

  @lag += count
  if @swept > 0 { @swept_lag += count }
}

// This leaves plenty of stamps to retire while the sweep is under way.
pub fn Sweep.is_due(self) -> Bool { @lag > @spare_stamps / 4 }

// Returns the next holder, whose stamp the caller has to renew.
pub fn Sweep.next_holder(edit self) -> Size {
  holder = @swept
  if holder + 1 < @holders {
    @swept += 1
  } else {
    self = Sweep { ..self, swept: 0, lag: @swept_lag, swept_lag: 1 }
  }

  holder
}

// How far behind this holder's stamp may be.
pub spec fn Sweep.most_lag(self, holder: Int) -> Int {
  if holder < @swept { @swept_lag } else { @lag }
}

pub spec fn Sweep.has_stamps_for(self, count: Int) -> Bool { @lag + count <= @spare_stamps }
