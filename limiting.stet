// Plans some runs that need cutting to fit a limit. Cutting goes through every target, so
// it's only done where it has to be.

part of planner

// Returns the cheapest plan for the unsent runs that fits the limit, and remembers it.
fn Planner.cut_to_limit(edit self, take unsent: List<ByteRange>) -> List<ByteRange> {
  proved require @runs.has_unsent_runs(unsent, @targets, @prices)

  runs = @runs.without_holes(unsent, @targets, @prices)
  requests = plan_in_groups(runs, @targets, @prices, @limit, @earlier)
  @earlier = Earlier { runs, requests }
  requests
}

// The last runs that needed cutting, and their plan. Any consecutive requests from a cheapest plan
// are the cheapest for their own bytes. So a caller who takes a few from the front of each plan
// doesn't pay for cutting the rest again.
type Earlier { runs: List<ByteRange> = [], requests: List<ByteRange> = [] }

// Returns its requests for a span, if they fill it exactly and were for the same runs.
fn Earlier.requests_for(self, runs: [ByteRange], span: ByteRange) -> List<ByteRange>? {
  proved require ascend(@runs) and ascend(@requests) and span.start < span.end
  claim never panics
  claim if result is some(requests) {
    is_slice_for(requests, @requests, span) and every at: Int {
      includes(runs, at) == (includes(@runs, at) and span.start <= at < span.end)
    }
  }

  first = @requests.partition_point(request => request.start < span.start)
  end = @requests.partition_point(request => request.end <= span.end)
  is_exact =
    first < end and @requests[first].start == span.start and @requests[end - 1].end == span.end
  if is_exact and clip(@runs, span) == runs { copy @requests[first..end] } else { none }
}

// Plans each group of runs by itself. A group ends at a gap that no request should pass over.
fn plan_in_groups(
  runs: [ByteRange],
  targets: [ByteRange],
  prices: Prices,
  limit: RequestLimit,
  earlier: Earlier,
) -> List<ByteRange> {
  proved require ascend(targets) and are_runs_of(runs, targets, prices)
  proved require earlier.is_sound(targets, prices, limit)
  claim never panics except [sorted.SortedMap.count_one_more]
  claim is_cheapest(result, runs, targets, prices, limit)

  var requests = List<ByteRange>(), first = 0
  for i, run in runs {
    // The groups so far have their cheapest plan, and the current one is parted from them.
    invariant is_cheapest(requests, runs[..first], targets, prices, limit)
    invariant are_parted_at(runs, first, prices, limit)

    if runs.get(i + 1) is some(next) and may_pass_over(next.start - run.end, prices, limit) {
      continue
    }

    group = plan_group(runs[first..i + 1], targets, prices, limit, earlier)
    proof groups_add_up(requests, group, runs, first, i + 1, targets, prices, limit)
    requests.append(group)
    first = i + 1
  }

  requests
}

fn may_pass_over(gap: Size, prices: Prices, limit: RequestLimit) -> Bool {
  gap < limit and is_worth_fetching(gap, prices)
}

fn plan_group(
  runs: [ByteRange],
  targets: [ByteRange],
  prices: Prices,
  limit: RequestLimit,
  earlier: Earlier,
) -> List<ByteRange> {
  proved require ascend(targets) and are_runs_of(runs, targets, prices) and not runs.is_empty()
  proved require are_close(runs, prices) and earlier.is_sound(targets, prices, limit)
  claim never panics except [sorted.SortedMap.count_one_more]
  claim is_cheapest(result, runs, targets, prices, limit)

  span = ByteRange { start: runs[0].start, end: runs[runs.size - 1].end }
  if span.size() <= limit {
    proof one_request_is_cheapest(span, runs, targets, prices, limit)
    return [span]
  }

  if earlier.requests_for(runs, span) is some(requests) {
    proof slices_are_cheapest(requests, span, runs, earlier, targets, prices, limit)
    return requests
  }

  var missing = List<ByteRange>()
  for i, run in runs {
    invariant ascend(missing) and every at: Int {
      includes(missing, at) == (includes(runs[..i], at) and includes(targets, at))
    }

    parts = clip(targets, run)
    prove every a in missing { includes(missing, a.end - 1) and a.end <= run.start }
    prove every b in parts { includes(parts, b.start) and run.start <= b.start }
    missing.append(parts)
  }

  cut(missing, prices, limit)
}
