// Eight streams of random numbers, which take their steps together in one vector.
//
// A stream serves 16 resamplings at a time, one in each of its lanes. So a batch has 128
// resamplings, and each of them has a slot in every row of the batch.
import random { Rng }

pub const count = 8
pub const lanes = 16
pub const slots = count * lanes

pub type Stream = Int where 0 <= it < count
pub type Lane = Int where 0 <= it < lanes
pub type Slot = Int where 0 <= it < slots

// One step gives each stream 64 bits, which is enough for two lanes. Slots come in that order.
pub inline fn slot_of(stream: Stream, lane: Lane) -> Slot { lane / 2 * 16 + stream * 2 + lane % 2 }

// A word for each stream.
pub type Words = [u64; count]

// A bit for each stream.
pub type StreamSet = u16

pub inline fn has(set: StreamSet, stream: Stream) -> Bool { (set >> stream) & 1 != 0 }

pub inline fn set_of(is_in: fn(Stream) -> Bool) -> StreamSet {
  var set = u16(0)
  for stream in 0..count {
    set |= if is_in(stream) { u16(1) << stream } else { 0 }
  }

  set
}

// Returns what `Rng.float` makes of these bits.
pub inline fn fraction(bits: u64) -> F64 { F64(bits >> 11) * (1.0 / 9_007_199_254_740_992.0) }

// The states of `random`'s generator, xoshiro256**.
pub type Streams { a: Words, b: Words, c: Words, d: Words }

// Returns a seed's streams from the one numbered `first` on.
pub fn Streams.new(seed: Int, first: Size) -> Streams {
  zero = [u64(0); count]
  var streams = Streams { a: zero, b: zero, c: zero, d: zero }
  for stream in 0..count { streams.put(stream, random.stream(seed, first + stream)) }
  streams
}

// Runs `f` with one of the streams alone.
pub inline fn Streams.with_one(edit self, stream: Stream, f: fn(edit Rng)) {
  var rng = Rng.from_stand_in((@a[stream], @b[stream], @c[stream], @d[stream]))
    else panic("a generator's state stays valid")
  f(edit rng)
  @put(stream, rng)
}

fn Streams.put(edit self, stream: Stream, rng: Rng) {
  (@a[stream], @b[stream], @c[stream], @d[stream]) = rng.stand_in()
}

// Returns what `Rng.next` would for each stream.
pub inline fn Streams.next(edit self) -> Words {
  var bits = [u64(0); count]
  for k in 0..count {
    bits[k] = (@b[k] *% 5).rotate_left(7) *% 9
    (c, d) = (@c[k] ^ @a[k], @d[k] ^ @b[k])
    (@a[k], @b[k], @c[k], @d[k]) = (@a[k] ^ d, @b[k] ^ c, c ^ (@b[k] <<% 17), d.rotate_left(45))
  }

  bits
}

// The same, but only the streams in `set` move on.
pub inline fn Streams.next_in(edit self, set: StreamSet) -> Words {
  var bits = [u64(0); count]
  for k in 0..count {
    bits[k] = (@b[k] *% 5).rotate_left(7) *% 9
    (c, d) = (@c[k] ^ @a[k], @d[k] ^ @b[k])
    shifted = @b[k] <<% 17
    @a[k] = if has(set, k) { @a[k] ^ d } else { @a[k] }
    @b[k] = if has(set, k) { @b[k] ^ c } else { @b[k] }
    @c[k] = if has(set, k) { c ^ shifted } else { @c[k] }
    @d[k] = if has(set, k) { d.rotate_left(45) } else { @d[k] }
  }

  bits
}

// For each stream in `set`, finishes a call of `Rng.below` that has just drawn `bits`.
pub inline fn Streams.below(
  edit self,
  bits: Words,
  limits: [u32; count],
  set: StreamSet,
) -> [u32; count] {
  var products = [u64(0); count], numbers = [u32(0); count]  // without their low 32 bits
  for k in 0..count {
    limit = u64(limits[k])
    products[k] = (bits[k] >> 32) * limit + ((low_half(bits[k]) * limit) >> 32)
  }

  for k in 0..count { numbers[k] = u32.wrap(products[k] >> 32) }
  unsure = set & set_of(k => products[k] & 0xffff_ffff == 0)
  if unsure == 0 { return numbers }
  @draw_again(bits, limits, unsure, numbers)
}

// A few values of the bits are rejected, since they'd make some numbers likelier than others.
fn Streams.draw_again(
  edit self,
  bits: Words,
  limits: [u32; count],
  unsure: StreamSet,
  take numbers: [u32; count],
) -> [u32; count] {
  for k in 0..count {
    limit = u64(limits[k])
    if has(unsure, k) and bits[k] *% limit < (0 -% limit) % limit {
      @with_one(k, (edit rng) => { numbers[k] = u32(rng.below(limits[k])) })
    }
  }

  numbers
}

// Takes some steps whose numbers aren't needed.
pub inline fn Streams.skip(edit self, steps: Size) {
  for _ in 0..steps { _ = @next() }
}

// Returns a number below `limit` for each of the next 16 slots.
pub inline fn Streams.next_tickets(edit self, limit: u32) -> [u32; 16] {
  bits = @next()
  var fractions = [u32(0); 16], tickets = [u32(0); 16]
  for k in 0..count {
    (fractions[2 * k], fractions[2 * k + 1]) = (u32.wrap(bits[k]), u32(bits[k] >> 32))
  }

  for k in 0..16 { tickets[k] = u32((u64(fractions[k]) * u64(limit)) >> 32) }
  tickets
}

// The same for 32 slots and a limit below 2^16, with those of the second step in the odd places.
// Their limit is raised by 16 bits, which puts each product's ticket where it's wanted.
pub inline fn Streams.next_short_tickets(edit self, limits: Words) -> [u16; 32] {
  (first, second) = (@next(), @next())
  var words = [u64(0); count], tickets = [u16(0); 32]
  for k in 0..count {
    (limit, raised) = (low_half(limits[k]), low_half(limits[k] << 16))
    low = join(low_half(first[k]) * limit, low_half(second[k]) * raised, 48)
    high = join((first[k] >> 32) * limit, (second[k] >> 32) * raised, 48)
    words[k] = join(low >> 32, high, 32)
  }

  for k in 0..count {
    for part in 0..4 { tickets[4 * k + part] = u16.wrap(words[k] >> (16 * part)) }
  }

  tickets
}

inline fn low_half(word: u64) -> u64 { u64(u32.wrap(word)) }

// Takes the lowest `bits` from one word, and the rest from the other.
inline fn join(low: u64, high: u64, bits: Int) -> u64 {
  mask = (u64(1) << bits) - 1
  low & mask | high & ~mask
}
