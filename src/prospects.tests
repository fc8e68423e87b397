import random

fn bitmap_of(rows: [Int], product: Int) -> List<u64> {
  var bitmap = List.filled(rows.size.ceil_div(block_rows), u64(0))
  for at, row in rows {
    bitmap[at / block_rows] |= u64((row >> product) & 1) << (at % block_rows)
  }

  bitmap
}

// Here a row or a choice is a number, with a bit for each candidate. The next bit makes a row a
// hit.
test "no confidence is out of reach of the promising candidates" (seed: Int) {
  var rng = random.new(seed)
  size = rng.between(1, 12)
  (is_lacked, is_hit) = ([0.03, 0.1, 0.3][rng.below(3)], [0.3, 0.8][rng.below(2)])
  rows = List.filled_by([20, 64, 150][rng.below(3)], at => {
    List
      .filled_by(size + 1, bit => {
        has_it = at == 0 or rng.chance(if bit == size { is_hit } else { 1.0 - is_lacked })
        Int(has_it) << bit
      })
      .sum()
  })

  counts = List.filled_by(1 << size, choice => {
    kept = rows.filter(row => row & choice == choice)
    both = u32(kept.count(row => row >> size == 1))
    Evidence { given: u32(kept.size), suggested: u32.max_value(), both }
  })

  // The suggestion's confidence is just under 1.1 times the best choice's, or else it's 100%.
  best = counts.max_by(each => F64(each.both) / F64(each.given)) else panic("there's a choice")
  given = 10_000 * best.given + 1
  own = Evidence { ..best, given, both: min(11_000 * best.both, given) }
  if not own.improves_on(counts[0]) { return }

  all = List.filled_by(size + 1, product => bitmap_of(rows, product))
  var kept = List.filled_by(size, at => Counted { bitmap: all[at], both: counts[1 << at].both })
  keep_promising(edit kept, all[size], counts[0], own)
  allowed = List.filled_by(size, at => Int(kept.any(each => each.bitmap == all[at])) << at).sum()
  expect any choice, each in counts { choice & allowed == choice and not own.improves_on(each) }
}
