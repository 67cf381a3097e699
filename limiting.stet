// Plans some runs that need cutting to fit a limit. Cutting goes through every needed range, so
// it's only done where it has to be.

part of planner

// Plans each group of runs by itself. A group ends at a gap that no request should pass over.
fn plan_in_groups(
  runs: [ByteRange],
  needed: [ByteRange],
  prices: Prices,
  limit: RequestLimit,
) -> List<ByteRange> {
  proved require ascend(needed) and are_runs_of(runs, needed, prices)

  var requests = List<ByteRange>(), first = 0
  for i, run in runs {
    if runs.get(i + 1) is some(next) and may_pass_over(next.start - run.end, prices, limit) {
      continue
    }

    requests.append(plan_group(runs[first..i + 1], needed, prices, limit))
    first = i + 1
  }

  requests
}

fn may_pass_over(gap: Size, prices: Prices, limit: RequestLimit) -> Bool {
  gap < limit and is_worth_fetching(gap, prices)
}

fn plan_group(
  runs: [ByteRange],
  needed: [ByteRange],
  prices: Prices,
  limit: RequestLimit,
) -> List<ByteRange> {
  proved require ascend(needed) and are_runs_of(runs, needed, prices) and not runs.is_empty()

  span = ByteRange { start: runs[0].start, end: runs[runs.size - 1].end }
  if span.size() <= limit { return [span] }
  cut(runs.flat_map(run => clip(needed, run)), prices, limit)
}
