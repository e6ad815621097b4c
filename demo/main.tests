import system { FakeStdout }

fn transcript(wishes: [Text]) -> Text {
  var stdout = FakeStdout.new()
  with Console = edit stdout { shop(wishes) }
  stdout.out.utf8_lossy()
}

test "a buyer sees each item and its offers" {
  expect transcript(["cheaper"]) == """
    Acme Pro 15: price 1799, weight 1.9, screen 15.6, speed 92, battery 9, brand Acme
      1. cheaper and lighter but slower (12 items)
      2. smaller and longer-lasting but slower (11 items)
      3. cheaper but slower, with brand Bolt (5 items)

    > cheaper
    Acme Pro 14: price 1599, weight 1.55, screen 14, speed 86, battery 11, brand Acme
      1. cheaper but slower (13 items)
      2. lighter and smaller but slower (6 items)
      3. cheaper and bigger but heavier (4 items)

    """
}

test "a buyer is told what was dropped, and why an item stays" {
  expect transcript(["lighter", "lighter", "bigger"])
    .contains("> bigger\nHad to drop: lighter (from Acme Pro 14)\nAcme Air 15:")
  expect transcript(["faster", "faster", "faster"])
    .contains(`Staying put: no other item fits "faster"`)
}

test "an offer that wasn't made is refused" {
  expect transcript(["4"]) fails NoSuchOffer { number: 4 }
}
