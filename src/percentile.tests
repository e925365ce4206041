import random

fn search(found: [u32], rank: Size, caution: F64) -> Search {
  var search = Search(rank, found.size, caution)
  for chunk in found.chunks(64) {
    var padded = [u32(0); 64]
    padded[..chunk.size].copy_from(chunk)
    search.add(padded, u64.max_value() >> (64 - chunk.size))
  }

  search
}

// With few `kinds` of number, most are ties.
fn draws(seed: Int, count: Size, kinds: Int) -> List<u32> {
  var rng = random.new(seed)
  List.filled_by(count, _ => u32(rng.below(kinds) * (Int(u32.max_value()) / max(kinds - 1, 1))))
}

test "any answer is that of a sort, however rash the window" (seed: Int, size: u8, place: u16) {
  found = draws(seed, 1 + 5 * Int(size), each(1, 2, 30, 1_000_000))
  rank = Int(place) % found.size
  var rash = search(if seed % 2 == 0 { found } else { found.sorted() }, rank, each(0.0, 1.0))
  if rash.answer() is some(number) { expect number == found.sorted()[rank] }
}

test "a window that reaches past every number always has the answer" (
  found: List<u32>,
  place: u16,
) {
  if found.is_empty() { return }
  rank = Int(place) % found.size
  var wide = search(found, rank, F64(found.size + 1))
  expect wide.answer() == found.sorted()[rank]
}

test "a cautious window finds its answer while keeping about 1 number in 100" {
  found = draws(each(0..3), 100_000, each(1, 30, 1_000_000))
  var cautious = search(found, 2500, 6.0)
  expect cautious.window.between.size < 1300 and cautious.answer() == found.sorted()[2500]
}
