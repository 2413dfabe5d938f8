// Spreads a journal's upkeep over its changes. Each one takes at most one turn, which does a few
// steps of each kind of work that's under way.
//
// | Work     | What it's for                 | What starts it                                       |
// |----------|-------------------------------|------------------------------------------------------|
// | A pass   | Freeing stamps, and the       | A fill, once the journal has doubled and a sample    |
// |          | places of hidden and erased   | says that enough would go. Any change, once half of  |
// |          | entries (renewal.stet)        | the entries are waste or the journal is nearly full. |
// | A sweep  | Renewing retired stamps       | Whole fills, once they have retired a quarter of the |
// |          | (sweep.stet)                  | spare stamps. It waits while there's a pass.         |
// | Skipping | Moving `list_from` on         | A fill, or an erase of the oldest write.             |
// |          | (listing.stet)                |                                                      |
// | A round  | Linking the gaps that         | Any change, once the journal has a fill and enough   |
// |          | listings jump (gaps.stet)     | has changed, if it's urgent or a sample calls for it.|
//
// schedules.stet keeps the counts behind those.

part of journal

// How many steps of one kind of work a turn takes.
const pace = 8

// A journal of fewer entries than this is cheap to renew, since it's all in the cache.
const short_journal = 1 << 15

// How many entries are sampled to judge whether a pass or a round would gain enough.
const samples = 32

// Starts any work that's due, and then does a little of each kind. A pass is due at `pass_at`
// entries.
fn Journal.take_turn(edit self, pass_at: Size) {
  proved require @is_sound() and @can_catch_up() and pass_at <= @passes.must_start_at
  claim never panics
  claim @is_ready() and @reads_like(old self) and @keeps_order(old self)
  claim takes_turns(1)

  if @is_round_due() { @consider_round() }
  if @is_renewing() or @entries.size >= pass_at or @passes.is_wasteful(@entries.size) {
    if not @is_renewing() { @passes.forget_waste() }
    @renew_some()
  } else if @sweep.is_due() {
    @sweep_some()
  }

  if @is_skipping { @skip_some_hidden() }
  if @rounds.is_under_way { @tidy_some() }
  @quick_writes_below = @quick_write_limit()
}

// New writes take no turns while no work is under way, until the journal is large enough to need
// some.
inline fn Journal.quick_write_limit(self) -> u32 {
  proved require @is_sound()

  is_busy = @is_renewing()
    or @passes.is_wasteful(@entries.size)
    or @is_skipping
    or @rounds.is_under_way
    or @sweep.is_due()
  limit = if is_busy { 0 } else { u32(@passes.must_start_at - 1) }
  if @rounds.may_have_hidden() { min(limit, @rounds.due_at) } else { limit }
}

// Each change ends with one of the next five, unless it's a quick write.

// A new write leaves nothing to free, so it only starts a pass that can't wait.
inline fn Journal.after_new_write(edit self) {
  proved require @is_sound() and @can_catch_up()

  if @entries.size > @quick_writes_below { @take_turn(@passes.must_start_at) }
}

inline fn Journal.after_erase(edit self, place: u32) {
  proved require @is_sound() and @can_catch_up() and @is_in_use(place) and not @is_in_effect(place)

  if place < max(@kept, @linked) { @leave_out(place) } else { @rounds.count_demand() }
  if place == @list_from { @is_skipping = true }
  @passes.count_waste()
  @rounds.hasten()
  @take_turn(@passes.must_start_at)
}

inline fn Journal.after_fill(edit self) {
  proved require @is_sound() and @can_catch_up()

  @rounds.count_fill()
  @is_skipping = true
  if @entries.size >= @passes.may_start_at and not @is_renewing() { @reconsider_pass() }
  @take_turn(@passes.may_start_at)
}

// This is for a whole fill that has retired every entry.
inline fn Journal.after_emptying(edit self) {
  proved require @is_sound() and @entries.size == 0

  @passes = PassSchedule.new(@passes.must_start_at)
  @rounds = RoundSchedule.new()
  @take_turn(@passes.may_start_at)
}

// An idle change neither adds an entry nor erases one. It's a rewrite, an erase of nothing or a
// change that's still pending. A run of those has to put hidden writes right too.
internal inline fn Journal.after_idle_change(edit self) {
  proved require @is_ready()
  claim never panics
  claim @is_ready() and @reads_like(old self) and @keeps_order(old self)
  claim takes_turns(1)

  if not @rounds.may_have_hidden() and @quick_writes_below > 0 { return }

  @rounds.count_demand()
  @rounds.hasten()
  if @entries.size >= min(@rounds.due_at, @quick_writes_below) { @take_turn(@passes.must_start_at) }
}

// The rest decides whether work that's due is worth its time.

// Puts off a pass, if it would free too little.
fn Journal.reconsider_pass(edit self) {
  proved require @is_sound() and @cursor == 0 and @entries.size > 0
  claim never panics
  claim 1 <= @passes.may_start_at <= @passes.must_start_at

  // A pass that starts by this size ends before it needs any late entries, which are slow.
  crowded_at = @entries.early_capacity() / pace * (pace - 1)
  size = Int(@entries.size)
  is_worthwhile = if size >= crowded_at {
    @samples_in_effect(0) <= samples / 2
  } else if size < short_journal {
    // Here the only gain is a quicker listing.
    @samples_in_effect(min(@list_from, size - 1)) <= samples / 2
  } else {
    @samples_in_effect(0) <= samples / 16
  }

  if not is_worthwhile { @passes.put_off(@entries.size, crowded_at) }
}

fn Journal.samples_in_effect(self, start: Size) -> Int {
  proved require @is_sound() and @cursor == 0 and start < @entries.size
  claim never panics

  @count_samples(start, place => @is_write_in_effect(place) or @is_fill_in_effect(place))
}

fn Journal.is_round_due(self) -> Bool {
  @fill_kinds is not :no_fills and @entries.size >= @rounds.due_at and not @rounds.is_under_way
}

// Starts a round, or puts it off if the new entries are well worth listing as they are.
fn Journal.consider_round(edit self) {
  proved require @is_sound()
  claim never panics
  claim @is_sound()

  @rounds.wait_from(@entries.size)

  // A short listing is quick as it is, and a tiny journal's passes come often enough.
  is_short = @entries.size - @list_from < least_growth or @passes.must_start_at < 2 * least_growth
  if is_short { return }

  start = @first_unlinked()
  unlinked = @entries.size - start
  if @rounds.is_urgent(unlinked) or @seem_hidden(start) {
    // The older links only need joining if a fill may have hidden writes among them.
    @join_before = if @rounds.may_have_hidden() { start } else { 0 }
    @rounds.start()
  } else {
    @rounds.put_off(unlinked)
  }
}

// Whether a sample of the entries from `start` on has few enough writes in effect to need links.
fn Journal.seem_hidden(self, start: u32) -> Bool {
  proved require @is_sound() and @cursor <= start < @entries.size
  claim never panics

  count = @entries.size - start
  is_pass_near = not @is_renewing() and @passes.may_start_at <= Int(@entries.size) + count
  most_writes = if count >= short_journal {
    // As with a pass, a round that's too long for the cache has to gain much more.
    samples / 16
  } else if @linked > @list_from and not is_pass_near {
    samples / 2
  } else {
    // A pass may well do the job first.
    samples / 4
  }

  @count_samples(start, place => @is_write_in_effect(place)) <= most_writes
}

// Tries the test on places that are spread evenly from `start` to the journal's end.
inline fn Journal.count_samples(self, start: Size, test: fn(u32) -> Bool) -> Int {
  proved require start < @entries.size

  var count = 0
  for sample in 0..samples {
    place = u32(start + (@entries.size - start) * (2 * sample + 1) / (2 * samples))
    count += Int(test(place))
  }

  count
}
