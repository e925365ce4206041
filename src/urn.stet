// A Pólya urn: whatever is drawn becomes likelier to be drawn again. So a few early draws sway all
// the later ones, and the fewer tickets an urn starts with, the more its outcomes vary.
import random { Rng }

// What a well-tallied box puts in, and what each draw adds.
pub const full_tickets = 16

// Each ticket names a choice, by a number that's the caller's to interpret.
pub type Urn { tickets: List<u32> = [], first_size: Size = 0 }

pub fn Urn.new() -> Urn { Urn {} }

// Adds tickets that `reset` won't take out.
pub fn Urn.stock(edit self, choice: u32, tickets: Size) {
  @reset()
  @tickets.grow_by(tickets, choice)
  @first_size = @tickets.size
}

pub fn Urn.stocked(self) -> Size { @first_size }

// Forgets the draws.
pub fn Urn.reset(edit self) { @tickets.truncate(@first_size) }

// Picks a ticket, and leaves the urn as it was.
pub inline fn Urn.pick(self, edit rng: Rng) -> u32 { @tickets[rng.below(@tickets.size)] }

pub inline fn Urn.draw(edit self, edit rng: Rng) -> u32 {
  choice = @pick(edit rng)
  @tickets.extend([choice; full_tickets])
  choice
}
