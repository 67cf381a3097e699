import ./tests/helpers { every_byte, free_requests }

const object = "0123456789abcdefghij"

fn pieces(pairs: [(Size, Size)]) -> List<Piece> {
  List.filled_by(pairs.size, number => {
    range = ByteRange { start: pairs[number].0, end: pairs[number].1 }
    Piece { number, entry: Entry { range, checksum: 0 } }
  })
}

test "pieces that overlap, are out of order or are empty make no round" {
  expect Round.of(pieces([(0, 4), (3, 6)]), free_requests, no_limit) is none
  expect Round.of(pieces([(4, 6), (0, 4)]), free_requests, no_limit) is none
  expect Round.of(pieces([(4, 4)]), free_requests, no_limit) is none
}

type Offset = Int where 0 <= it <= 20

test "a piece arrives once, when its last byte does" (replies: List<(Offset, Offset)>) {
  wanted: List<(Size, Size)> = [(1, 4), (4, 5), (8, 15), (17, 20)]
  var round = try Round.of(pieces(wanted), free_requests, no_limit)
  var supplied = [false; 20], arrived = List<Int>()
  for (a, b) in replies + [(0, 20)] {
    (start, end) = (min(a, b), max(a, b))
    supplied[start..end].fill(true)
    for arrival in round.accept(Span { offset: start, bytes: object[start..end] }) {
      (from, to) = wanted[arrival.piece.number]
      expect arrival.bytes == object[from..to].bytes
      arrived.push(arrival.piece.number)
    }

    complete = [0, 1, 2, 3].filter(n => not supplied[wanted[n].0..wanted[n].1].has(false))
    expect arrived.sorted() == complete
    expect round.is_finished() == (complete.size == 4)

    requests = round.plan()
    for at, is_supplied in supplied {
      is_missing = not is_supplied and wanted.any(pair => pair.0 <= at < pair.1)
      expect requests.any(range => range.start <= at < range.end) == is_missing
    }
  }

  expect round.parts.within(every_byte).is_empty()
}
