// Pólya's result: with one full share each of two choices, every split of the draws is as likely as
// any other. Independent draws would bunch in the middle.
test "every split of four draws is equally likely" {
  var urn = Urn(), rng = random.new(1), splits = [0; 5]
  urn.stock(0, full_tickets)
  urn.stock(1, full_tickets)
  for _ in 0..10_000 {
    urn.reset()
    var ones = 0
    for _ in 0..4 { ones += urn.draw(edit rng) }
    splits[ones] += 1
  }

  expect splits.all(count => 1850 <= count <= 2150)
}
