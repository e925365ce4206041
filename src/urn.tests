// Pólya's result: with one full share each of two choices, every split of the draws is as likely as
// any other. Independent draws would bunch in the middle.
test "every split of four draws is equally likely" {
  var urn = Urn(), rng = random.new(1), splits = [0; 5]
  urn.stock(0, full_tickets)
  urn.stock(1, full_tickets)
  for _ in 0..10_000 / lanes {
    urn.reset()
    var ones = [0; lanes]
    for _ in 0..4 {
      for lane, choice in urn.draw(edit rng) { ones[lane] += choice }
    }

    for count in ones { splits[count] += 1 }
  }

  expect splits.all(count => 1850 <= count <= 2150)
}

test "one lane's draws don't sway another's" {
  var urn = Urn(), rng = random.new(1), agreed = 0
  urn.stock(0, 1)
  urn.stock(1, 1)
  for _ in 0..1000 {
    urn.reset()
    for _ in 0..4 { _ = urn.draw(edit rng) }
    choices = urn.draw(edit rng)
    agreed += Int(choices[0] == choices[1])
  }

  expect 450 <= agreed <= 550
}
