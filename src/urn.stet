// A Pólya urn: whatever is drawn becomes likelier to be drawn again. So a few early draws sway all
// the later ones, and the fewer tickets an urn starts with, the more its outcomes vary.
//
// It's drawn from for a whole batch of resamplings at once. The slots share the tickets that it was
// stocked with, but each sees only its own draws.
import cpu/simd
import cpu/simd512
import ./streams { Streams, slots }

// What a well-tallied box puts in, and what each draw adds.
pub const full_tickets = 16

// Each ticket names a choice, by a number that's the caller's to interpret. After the stocked
// tickets come the draws so far, with one entry for each slot standing for all of its new tickets.
pub type Urn { tickets: List<u32> = [], stocked: Size = 0, draws: Size = 0 }

pub fn Urn.new() -> Urn { Urn {} }

// Starts again with just these tickets, and room for that many draws.
pub fn Urn.stock(edit self, tickets: [u32], most_draws: Size) {
  @tickets.grow_to(tickets.size + most_draws * slots, 0)
  @tickets[..tickets.size].copy_from(tickets)
  (@stocked, @draws) = (tickets.size, 0)
}

// Draws once in each slot.
pub simd fn Urn.draw(edit self, edit from: Streams) {
  simd512.enable()
  simd.enable_gathers()
  (stocked, total) = (u32(@stocked), u32(@stocked + @draws * full_tickets))
  end = @stocked + @draws * slots
  draw_from(@tickets[..end], stocked, total, edit @tickets[end..], edit from)
  @draws += 1
}

// Returns the last draw's choice in each slot.
pub fn Urn.latest(self) -> [u32] {
  claim result.size == slots

  @tickets[@stocked + (@draws - 1) * slots..][..slots]
}

inline fn draw_from(
  tickets: [u32],
  stocked: u32,
  total: u32,
  edit choices: [u32],
  edit from: Streams,
) {
  require choices.size >= slots

  for part in 0..slots / 16 {
    var entries = from.next_tickets(total), found = [u32(0); 16]
    for k in 0..16 {
      // This only wraps for a stocked ticket, which doesn't use it.
      earlier = stocked +% (entries[k] -% stocked) / full_tickets *% slots +% u32(16 * part + k)
      entries[k] = if entries[k] < stocked { entries[k] } else { earlier }
    }

    for k in 0..16 { found[k] = tickets[entries[k]] }
    for k in 0..16 { choices[16 * part + k] = found[k] }
  }
}
