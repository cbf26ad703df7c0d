const usual = Tariff { rate: 0.125, repetition: 20, exact: 30, high: 50, medium: 70, low: 85 }

fn finding(band: Band, words: Size) -> Finding {
  Finding { words, band, suggestion: none, likeness: none, unanswered: [] }
}

test "each band is charged at its own share" {
  priced = quote(Band.all.map(band => finding(band, 800)), usual)
  expect priced.charges.map(charge => "{charge.amount}")
    == ["20.00", "30.00", "50.00", "70.00", "85.00", "100.00"]
  expect priced.total == 355 and not priced.is_provisional()
}

test "a band is rounded once, and not for each sentence" {
  priced = quote([finding(:new, 1), finding(:new, 1), finding(:new, 1)], usual)
  expect priced.charges.last()
    == Charge { band: :new, sentences: 3, words: 3, share: 100, amount: 0.38 }
}

test "an empty job costs nothing" { expect quote([], usual).total == 0 }

test "one unanswered sentence makes a quote provisional" {
  priced = quote([finding(:new, 1), Finding { ..finding(:exact, 1), unanswered: [:own] }], usual)
  expect priced.is_provisional() and priced.affected == [1]
}

test "only a price that's too large to hold is refused" {
  huge = Tariff { ..usual, rate: 900_000_000_000_000 }
  expect quote([finding(:new, 100)], huge).total == 90_000_000_000_000_000
  expect quote([finding(:new, 200)], huge) fails TooLarge {}
  expect quote([finding(:new, 100), finding(:low, 100)], huge) fails TooLarge {}
}
