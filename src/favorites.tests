import random

test "a vote is found where a scan finds it, even right beside a running total" (seed: Int) {
  candidates = each(1, 2, 27, 31, 32, 33, 64, 100, 700)
  var rng = random.new(seed), shares = Shares(candidates, 2)
  votes = List.filled_by(candidates, at => max(rng.between(-20, 60), Int(at == 0)))
  for candidate, each_one in votes { shares.set(candidate, 1, F32(each_one) / F32(votes.sum())) }
  favorites = Favorites(shares)
  for _ in 0..10 {
    total = votes[..rng.below(candidates + 1)].sum() * (1 << 32) / votes.sum()
    near = total + rng.between(-300, 300) * (1 << rng.below(12))
    bits = u64(near.clamp(0, (1 << 32) - 1)) << 32
    if bits < favorites.doubtful_from() {
      expect Size(favorites.find(shares, 1, bits)) == scan(shares, 1, bits)
    }
  }
}
