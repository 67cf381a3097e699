// Keeps a planner's runs in lists. A reply takes little work, but a plan goes through every run,
// however few ranges it has, and nothing can be marked.

part of planner

// How many runs the lists go through for each reply, on average. More would make replies slower,
// and fewer would leave more of them for each plan to sort.
const runs_per_reply = 16

// Going through about this many runs in a list takes as long as changing one in a set.
const runs_per_change = 64

type RunLists {
  runs: List<ByteRange>,
  supplied: List<ByteRange> = [],  // What has come, and hasn't been cut out of the runs yet.
  savings: Int,  // How many more runs plans may waste time on, before sets would have been quicker.
}

fn RunLists.of(targets: [ByteRange], prices: Prices) -> RunLists {
  proved require ascend(targets)

  runs = join(targets, prices)
  savings = runs.size * runs_per_change
  RunLists { runs, savings }
}

fn RunLists.supply(edit self, range: ByteRange, targets: [ByteRange], prices: Prices) {
  proved require ascend(targets) and @are_runs_of(targets, prices)

  @supplied.push(widen(range, targets))
  @savings = @savings.saturating_add(runs_per_change)

  // Cutting takes a pass over all the runs, so it waits until several replies can share the work.
  if @supplied.size > @runs.size / runs_per_reply {
    @runs = @runs_left(targets, prices)
    @supplied.clear()
  }
}

fn RunLists.runs_left(self, targets: [ByteRange], prices: Prices) -> List<ByteRange> {
  proved require @are_runs_of(targets, prices)
  claim never panics
  claim are_runs_of(result, targets, prices)
  claim every at: Int { includes(result, at) == @has_left(at) }

  var supplied = copy @supplied
  supplied.sort_by_int(range => range.start)
  subtract(@runs, supplied)
}

// Takes the time that a plan wasted out of the savings. Returns false if they don't cover it.
fn RunLists.pay_for_plan(edit self, range_count: Size) -> Bool {
  wasted = max(@runs.size - 2 * range_count, 0)
  if wasted > @savings { return false }
  @savings -= wasted
  true
}

spec fn RunLists.are_runs_of(self, targets: [ByteRange], prices: Prices) -> Bool {
  are_runs_of(@runs, targets, prices) and every range in @supplied { lies_between(range, targets) }
}

spec fn RunLists.has_left(self, at: Int) -> Bool {
  includes(@runs, at) and not includes(@supplied, at)
}
