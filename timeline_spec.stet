// The terms that the timeline's claims are written in.

part of timeline

// Every change that hasn't been undone. The first is a fill with the initial value.
pub spec fn Timeline.history(self) -> History<T> { @settled().then(@pending.changes) }

pub spec fn Timeline.settled(self) -> History<T> {
  History { shape: @journal.shape, changes: @settled_changes }
}

pub spec fn Timeline.pending_history(self) -> History<T> {
  History { shape: @journal.shape, changes: @pending.changes }
}

pub spec fn Timeline.is_sound(self) -> Bool {
  shape = @journal.shape
  has_history(@journal, @settled())
    and @pending.is_sound()
    and (@pending.place_total() == 0
      or @pending.slot_count() == shape.cell_slots + shape.area_count())
    and every change in @pending.changes { @can_take(change) }
}

// Only a cell can be erased.
pub spec fn Timeline.can_take(self, change: Change<T>) -> Bool {
  shape = @journal.shape
  if change.value is none { shape.is_cell(change.slot) } else { shape.uses_slot(change.slot) }
}

// Whether the history has gained just this change.
pub spec fn Timeline.adds(self, before: Timeline<T>, slot: Int, value: T?) -> Bool {
  identical(@history(), before.history().then([Change { slot, value }]))
}

// Every change that an undo can reach is pending. So may some others be, but not all of those since
// an expired mark, and none that came before the oldest mark.
pub spec fn Timeline.has_true_marks(self) -> Bool {
  @marks.is_sound()
    and @marks.now() <= @history().size()
    and (if @uses_pending { @marks.now() == @history().size() })
    and (@marks.room == 0 or @pending.place_total() == @marks.room + 1)
    and @marks.reach <= @pending.size <= @marks.room
    and @pending.size <= (if @marks.open_count() == 0 { 0 } else { @marks.changes_since(0) })
    and (every depth in 0..@marks.open_count() {
      @marks.is_good(depth) or @marks.changes_since(depth) > @pending.size
    })
    and @uses_pending == (@marks.is_any_good or @pending.size > 0)
}

spec fn has_history<T: Owned>(journal: Journal<T>, history: History<T>) -> Bool {
  opaque

  journal.is_ready() and shows_history(journal, history)
}

// The journal shows what these changes do, and has the written cells in the same order.
spec fn shows_history<T: Owned>(journal: Journal<T>, history: History<T>) -> Bool {
  shape = journal.shape
  history.shape == shape
    and (every cell in 0..shape.cell_slots {
      if shape.is_cell(cell) {
        identical(journal.shown(cell), history.shown(cell))
          and identical(journal.ground(cell), history.ground(cell))
          and journal.shows_write(cell) == history.shows_write(cell)
      }
    })
    and every a in 0..shape.cell_slots {
      every b in 0..shape.cell_slots {
        if shape.is_cell(a)
            and shape.is_cell(b)
            and history.shows_write(a)
            and history.shows_write(b)
            and history.list_rank(a) < history.list_rank(b) {
          journal.list_rank(a) < journal.list_rank(b)
        }
      }
    }
}

proof fn journal_follows<T: Owned>(
  before: Journal<T>,
  after: Journal<T>,
  history: History<T>,
  change: Change<T>,
) {
  require shows_history(before, history), after.shape == before.shape
  require after.keeps_order(before)
  require if change.value is some(value) {
    after.reads_like_after(before, change.slot, value)
  } else {
    before.shape.is_cell(change.slot) and after.reads_like_without(before, change.slot)
  }

  claim shows_history(after, history.then([change]))

  one_more(history, change)
}

// The journal's list is also the list of its history.
proof fn journal_lists<T: Owned>(
  journal: Journal<T>,
  history: History<T>,
  end: Int,
  cells: [WrittenCell<T>],
) {
  require journal.is_sound(), shows_history(journal, history)
  require end == journal.entry_total(), journal.lists_before(end, cells)
  claim history.is_listed_by(cells) and cells.size < 1 << 32

  unfold journal.lists_before(end, cells)
}

// Later changes give no cell a rank among the settled ones that it didn't have.
proof fn gap_stays_empty<T: Owned>(settled: History<T>, later: History<T>, start: Int, end: Int) {
  require settled.shape == later.shape, end <= settled.size(), settled.lists_none(start, end)
  claim settled.then(later.changes).lists_none(start, end)
}
