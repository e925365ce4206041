import random
import ./fixtures { Few }

test "every way of dealing gives what drawing from an urn does" (
  seed: Int,
  donors: Few,
  boxes: u8,
) {
  var rng = random.new(seed), district = District()
  for row in 0..=donors { district.add_donor(u32(row), rng.between(1, full_tickets)) }
  for _ in 0..boxes / 2 { district.add_unexplained(F32(500.0 * rng.float())) }

  var dealt = List.filled_by(donors + 1, row => [F32(row) / 3.0; slots]), plain = copy dealt
  var from = Streams(seed, 0), plain_from = Streams(seed, 0), dealer = Dealer(), plain_urn = Urn()
  dealer.deal(district, edit dealt, edit from)
  var tickets = List<u32>()
  district.list_tickets(edit tickets)
  plain_urn.stock(tickets, district.unexplained.size)
  for ballots in district.unexplained {
    plain_urn.draw(edit plain_from)
    for slot, row in plain_urn.latest() { plain[row][slot] += ballots }
  }

  expect dealt == plain and from.next() == plain_from.next()
}
