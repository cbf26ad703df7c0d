// Adds up the findings into a quote.
import ./analysis { Band, Finding }

pub type Money = Decimal(2)
pub type Rate = Decimal(4) where it >= 0
pub type Percent = Int where 0 <= it <= 100

// The price of a new word, and the share of it that's charged in each of the other bands.
pub data Tariff {
  rate: Rate,
  repetition: Percent,
  exact: Percent,
  high: Percent,
  medium: Percent,
  low: Percent,
}

pub fn Tariff.share(self, band: Band) -> Percent {
  match band {
    :repetition => @repetition
    :exact => @exact
    :high => @high
    :medium => @medium
    :low => @low
    :new => 100
  }
}

pub data Charge { band: Band, sentences: Int, words: Int, share: Percent, amount: Money }

// `affected` has the positions of the sentences that a store didn't answer for.
pub data Quote { charges: List<Charge>, total: Money, affected: List<Size> }

pub fn Quote.is_provisional(self) -> Bool { not @affected.is_empty() }

// A price doesn't fit in a Money.
pub data TooLarge {}

pub fn quote(findings: [Finding], tariff: Tariff) -> Quote {
  // Every word is charged in exactly one band.
  claim if succeeds {
    result.charges.map(charge => charge.band) == Band.all
      and every charge in result.charges { is_right(charge, findings, tariff) }
  }

  claim if succeeds {
    result.charges.sum(charge => charge.words) == findings.sum(finding => finding.words)
  }

  claim if succeeds {
    result.total.units == result.charges.sum(charge => charge.amount.units)
  }

  claim if succeeds {
    result.is_provisional() == findings.any(finding => not finding.unanswered.is_empty())
  }

  claim if succeeds {
    every at, finding in findings { result.affected.has(at) == not finding.unanswered.is_empty() }
  }

  claim if succeeds {
    every at in result.affected { at < findings.size }
  }

  var charges = List<Charge>(), total: Money = 0
  for band in Band.all {
    charge = charge_for(band, findings, tariff)
    total = total.checked_add(charge.amount) else fail TooLarge {}
    charges.push(charge)
  }

  proof bands_cover_every_word(findings)
  Quote { charges, total, affected: affected(findings) }
}

spec fn words_in(band: Band, findings: [Finding]) -> Int {
  findings.sum(finding => if finding.band == band { finding.words } else { 0 })
}

// The amount is the band's words at its share of the rate, to the nearest cent.
spec fn is_right(charge: Charge, findings: [Finding], tariff: Tariff) -> Bool {
  millionths = charge.words * tariff.rate.units * charge.share
  charge.words == words_in(charge.band, findings)
    and charge.share == tariff.share(charge.band)
    and -5_000 < charge.amount.units * 10_000 - millionths <= 5_000
}

proof fn bands_cover_every_word(findings: [Finding]) {
  claim Band.all.sum(band => words_in(band, findings)) == findings.sum(finding => finding.words)
}

fn charge_for(band: Band, findings: [Finding], tariff: Tariff) -> Charge {
  claim if succeeds { result.band == band and is_right(result, findings, tariff) }

  words = findings.sum(finding => if finding.band == band { finding.words } else { 0 })
  share = tariff.share(band)
  Charge {
    band,
    sentences: findings.count(finding => finding.band == band),
    words,
    share,
    amount: price(words, tariff.rate, share),
  }
}

fn price(words: Int, rate: Rate, share: Percent) -> Money {
  require words >= 0

  // The translator never pays, and a discount never costs the client more than the full rate,
  // apart from rounding.
  claim if succeeds { 0 <= result.units * 100 <= words * rate.units + 50 }
  claim if succeeds {
    -5_000 < result.units * 10_000 - words * rate.units * share <= 5_000
  }

  // The rate is in hundredths of a cent, and the share in hundredths.
  Money.units(rate.units.mul_div(words * share, 10_000, :half_up) else fail TooLarge {})
}

fn affected(findings: [Finding]) -> List<Size> {
  claim every at, finding in findings { result.has(at) == not finding.unanswered.is_empty() }
  claim every at in result { at < findings.size }
  claim result.is_empty() == findings.all(finding => finding.unanswered.is_empty())

  var positions = List<Size>()
  for at, finding in findings {
    if not finding.unanswered.is_empty() { positions.push(at) }
  }

  positions
}
