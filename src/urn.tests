// Pólya's result: with one full share each of two choices, every split of the draws is as likely as
// any other. Independent draws would bunch in the middle.
test "every split of four draws is equally likely" {
  var urn = Urn(), from = Streams(1, 0), splits = [0; 5]
  for _ in 0..10_000 / slots {
    urn.stock(List.filled_by(2 * full_tickets, at => u32(at / full_tickets)), 4)
    var ones = [0; slots]
    for _ in 0..4 {
      urn.draw(edit from)
      for slot, choice in urn.latest() { ones[slot] += choice }
    }

    for count in ones { splits[count] += 1 }
  }

  expect splits.all(count => 1850 <= count <= 2150)
}

test "one lane's draws don't sway another's" {
  var urn = Urn(), from = Streams(1, 0), agreed = 0
  for _ in 0..1000 {
    urn.stock([0, 1], 5)
    for _ in 0..5 { urn.draw(edit from) }
    choices = urn.latest()
    agreed += Int(choices[0] == choices[1])
  }

  expect 450 <= agreed <= 550
}
