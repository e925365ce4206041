test "each stream gives the numbers of the seed's own, alone or with the others" (
  seed: Int,
  first: u16,
  alone: Stream,
) {
  var streams = Streams(seed, first)
  var plain = List.filled_by(count, stream => random.stream(seed, first + stream))
  for _ in 0..5 {
    for stream, bits in streams.next() { expect bits == plain[stream].next() }
    streams.with_one(alone, (edit rng) => { expect rng.next() == plain[alone].next() })
  }
}

test "every lane of every stream has a slot of its own" {
  expect Set.of(List.filled_by(slots, at => slot_of(at / lanes, at % lanes))).size == slots
}
