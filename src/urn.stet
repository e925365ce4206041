// A Pólya urn: whatever is drawn becomes likelier to be drawn again. So a few early draws sway all
// the later ones, and the fewer tickets an urn starts with, the more its outcomes vary.
//
// It's drawn from for a whole batch of resamplings at once. The lanes share the tickets that it was
// stocked with, but each sees only its own draws.
import random { Rng }
import ./weighted { lanes }

// What a well-tallied box puts in, and what each draw adds.
pub const full_tickets = 16

// Each ticket names a choice, by a number that's the caller's to interpret. After the stocked
// tickets come the draws so far, with one entry for each lane standing for all of its new tickets.
pub type Urn { tickets: List<u32> = [], pub readonly stocked: Size = 0, draws: Size = 0 }

pub fn Urn.new() -> Urn { Urn {} }

// Adds tickets that `reset` won't take out.
pub fn Urn.stock(edit self, choice: u32, tickets: Size) {
  @reset()
  @tickets.grow_by(tickets, choice)
  @stocked = @tickets.size
}

// Forgets the draws.
pub fn Urn.reset(edit self) {
  @tickets.truncate(@stocked)
  @draws = 0
}

// Picks one of the stocked tickets, and leaves the urn as it was.
pub fn Urn.pick(self, edit rng: Rng) -> u32 { @tickets[rng.below(@stocked)] }

// Draws once in each lane.
pub inline fn Urn.draw(edit self, edit rng: Rng) -> [u32; lanes] {
  var fractions = [u32(0); lanes]  // of 2^32
  for pair in 0..lanes / 2 {
    bits = rng.next()
    fractions[2 * pair] = u32.wrap(bits)
    fractions[2 * pair + 1] = u32(bits >> 32)
  }

  stocked = u32(@stocked)
  total = u32(@stocked + @draws * full_tickets)
  var entries = [u32(0); lanes], choices = [u32(0); lanes]
  for lane in 0..lanes {
    ticket = u32((u64(fractions[lane]) * u64(total)) >> 32)

    // This only wraps for a stocked ticket, which doesn't use it.
    earlier_draw = stocked +% (ticket -% stocked) / full_tickets *% lanes +% u32(lane)
    entries[lane] = if ticket < stocked { ticket } else { earlier_draw }
  }

  for lane in 0..lanes { choices[lane] = @tickets[entries[lane]] }
  @tickets.extend(choices)
  @draws += 1
  choices
}
