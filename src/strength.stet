// How strongly some products suggest another. Nothing here rounds: fractions are compared by
// multiplying out.
import ./thresholds { Percent }

// How many receipts have the given products, the suggested one, and both.
pub data Evidence { given: u32, suggested: u32, both: u32 }
  where 1 <= both <= given, both <= suggested

// Confidence is the share of the receipts with the given products that have the suggested one too.
// Lift is that over the suggested product's share of all receipts, so chance would make it 1.
pub fn Evidence.is_convincing(self, receipt_count: u32, min_confidence: Percent) -> Bool {
  claim result
    == (@both * receipt_count > @given * @suggested and min_confidence.is_met_by(@both, @given))

  // A product that everyone buys anyway is never suggested, and suggests nothing.
  claim if @suggested == receipt_count or @given == receipt_count { not result }

  @beats_chance(receipt_count) and min_confidence.is_met_by(@both, @given)
}

pub fn Evidence.beats_chance(self, receipt_count: u32) -> Bool {
  i128(@both) * receipt_count > i128(@given) * @suggested
}

pub fn Evidence.has_more_lift(self, other: Evidence) -> Bool {
  // Lift is in proportion to both / (given * suggested).
  claim result == (@both * (other.given * other.suggested) > other.both * (@given * @suggested))

  i128(@both) * other.given * other.suggested > i128(other.both) * @given * @suggested
}

// Whether the confidence is at least 1.1 times the other's.
pub fn Evidence.improves_on(self, other: Evidence) -> Bool {
  10 * i128(@both) * other.given >= 11 * i128(other.both) * @given
}

// Lift never ranks suggestions in a circle, so the strongest ones of all are among the strongest of
// each thread's share.
pub proof fn lift_is_an_order(a: Evidence, b: Evidence, c: Evidence) {
  claim not (a.has_more_lift(b) and b.has_more_lift(a))
  claim if a.has_more_lift(c) { a.has_more_lift(b) or b.has_more_lift(c) }

  fractions_chain(
    a.both,
    a.given * a.suggested,
    b.both,
    b.given * b.suggested,
    c.both,
    c.given * c.suggested,
  )
}

// If a/x <= b/y and b/y <= c/z, then a/x <= c/z.
proof fn fractions_chain(a: Int, x: Int, b: Int, y: Int, c: Int, z: Int) {
  require x > 0, y > 0, z > 0
  claim if a * y <= b * x and b * z <= c * y { a * z <= c * x }
}

test "selling together just as often as chance would have it isn't convincing" {
  expect not Evidence { given: 50, suggested: 20, both: 10 }.is_convincing(100, Percent.of(0))
  expect Evidence { given: 50, suggested: 20, both: 11 }.is_convincing(100, Percent.of(22))
  expect not Evidence { given: 50, suggested: 20, both: 11 }.is_convincing(100, Percent.of(22.001))
}

test "lifts that are too close for a float are told apart" {
  a = Evidence { given: 2_000_000_001, suggested: 1_999_999_999, both: 1_999_999_999 }
  b = Evidence { given: 2_000_000_000, suggested: 2_000_000_000, both: 1_999_999_999 }
  expect a.has_more_lift(b) and not b.has_more_lift(a)
}
