// Plans some runs that need cutting to fit a limit. Cutting goes through every needed range, so
// it's only done where it has to be.

part of planner

// The last runs that needed cutting, and their plan. Any consecutive requests from a cheapest plan
// are the cheapest for their own bytes. So a caller who takes a few from the front of each plan
// doesn't pay for cutting the rest again.
type Earlier { runs: List<ByteRange> = [], requests: List<ByteRange> = [] }

// Returns its requests for a span, if they fill it exactly and were for the same runs.
fn Earlier.requests_for(self, runs: [ByteRange], span: ByteRange) -> List<ByteRange>? {
  first = @requests.partition_point(request => request.start < span.start)
  end = @requests.partition_point(request => request.end <= span.end)
  is_exact =
    first < end and @requests[first].start == span.start and @requests[end - 1].end == span.end
  if is_exact and clip(@runs, span) == runs { copy @requests[first..end] } else { none }
}

// Plans each group of runs by itself. A group ends at a gap that no request should pass over.
fn plan_in_groups(
  runs: [ByteRange],
  needed: [ByteRange],
  prices: Prices,
  limit: RequestLimit,
  earlier: Earlier,
) -> List<ByteRange> {
  proved require ascend(needed) and are_runs_of(runs, needed, prices)

  var requests = List<ByteRange>(), first = 0
  for i, run in runs {
    if runs.get(i + 1) is some(next) and may_pass_over(next.start - run.end, prices, limit) {
      continue
    }

    requests.append(plan_group(runs[first..i + 1], needed, prices, limit, earlier))
    first = i + 1
  }

  requests
}

fn may_pass_over(gap: Size, prices: Prices, limit: RequestLimit) -> Bool {
  gap < limit and is_worth_fetching(gap, prices)
}

fn plan_group(
  runs: [ByteRange],
  needed: [ByteRange],
  prices: Prices,
  limit: RequestLimit,
  earlier: Earlier,
) -> List<ByteRange> {
  proved require ascend(needed) and are_runs_of(runs, needed, prices) and not runs.is_empty()

  span = ByteRange { start: runs[0].start, end: runs[runs.size - 1].end }
  if span.size() <= limit { return [span] }
  if earlier.requests_for(runs, span) is some(requests) { return requests }
  cut(runs.flat_map(run => clip(needed, run)), prices, limit)
}
