test "numbers come out of a backlog in the order that they went in" {
  var backlog = Backlog.new()
  for number in [5, -1, 3] { backlog.push(number) }
  expect backlog.take_all() == [5, -1, 3] and backlog.is_empty()
}

type Change = push | remove | take_all
type Small = Int where 0 <= it <= 5

test "a backlog holds what a set would" (changes: List<(Change, Small)>) {
  var backlog = Backlog.new(), model = Set<Int>()
  for (change, number) in changes {
    match change {
      :push => if model.add(number) { backlog.push(number) }
      :remove => expect backlog.remove(number) == model.swap_remove(number)
      :take_all => {
        expect backlog.take_all().sorted() == model.keys().sorted()
        model.clear()
      }
    }

    expect backlog.is_empty() == model.is_empty()
  }
}
