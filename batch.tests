type Change = remove | search | compact
type Small = Int where 0 <= it <= 8

test "a batch has what a sorted list would, however often a span is searched" (
  numbers: List<Small>,
  changes: List<(Change, Small, Small)>,
) {
  var distinct = List<Size>()
  for number in numbers { distinct.push_unique(number) }
  var batch = Batch.of(distinct), model = distinct.map(number => Int(number)).sorted()
  for (change, a, b) in changes {
    span = RecordSpan { first: min(a, b), end: max(a, b) }
    in_span = model.filter(number => span.first <= number < span.end)
    expect batch.left_in(span) == in_span
    match change {
      :remove => {
        batch.remove(a)
        model.retain(number => number != a)
      }
      :search => expect batch.has_any_left_in(span) == not in_span.is_empty()
      :compact => {
        batch.compact()
        expect batch.listed.size == model.size
      }
    }
  }
}
