import system { FakeLog, FakeStdout }

test "only the records in the range that keeps failing are lost" {
  var stdout = FakeStdout.new()
  with Console = edit stdout, Log = FakeLog.new() { main() }
  expect stdout.out.utf8_lossy().lines() == [
    "198 records came.",
    "can't read record 500: the caller gave up on bytes that it depends on",
    "can't read record 505: the caller gave up on bytes that it depends on",
  ]
}

test "each number gets one answer, however the connections' requests are lost or delayed"
    with Store = FlakyStore { object: write_object(200), lost_byte: -1 } {
  numbers = List.filled_by(40, i => 5 * i)
  simulate(() => {
    answers = download(Store.object.size, numbers)
    expect answers.records.all(record => record.bytes == record.number.zero_pad(1000).bytes)
    expect answers.unreadable.all(problem => problem.reason is :unavailable)
    answered = answers.records.map(record => Int(record.number))
      + answers.unreadable.map(problem => problem.number)
    expect answered.sorted() == numbers
  })
}
