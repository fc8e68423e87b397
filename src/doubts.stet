// A section's suggestion is in doubt until it's known to have no rival that lacks the subject.
//
// It doesn't matter which combinations are listed. Take any of the given products, with the
// suggested one. If they're on more receipts than the whole combination, the listed combination on
// those receipts is a smaller one inside it, whose confidence is at least as high.
import ./index { Product }
import ./strength { Evidence }

// A suggestion of `product`, from the subject's combination `products`. The caller picks the `id`.
pub data Doubt {
  id: Int,
  subject: Product,
  products: [Product],
  product: Product,
  evidence: Evidence,
}

// Whether it's one of the given products, other than the subject. A rival is given some of those.
pub fn Doubt.gives(self, product: Product) -> Bool {
  product != @subject
    and product != @product
    and @products.get(@products.partition_point(each => each < product)) == product
}

// Takes the counts of some of the given products, without the suggested one and with it.
pub fn is_rival(own: Evidence, given: u32, both: u32) -> Bool {
  claim result == (both > own.both and 10 * own.both * given < 11 * both * own.given)

  both > own.both and not own.improves_on(Evidence { ..own, given, both })
}
