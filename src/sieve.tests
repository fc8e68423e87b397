import random
import ./samples

// Makes a shop whose staples are on every receipt, and where some of the 300 other products are
// nearly always bought in pairs.
fn shop(seed: Int, others_per_line: Size) -> List<Text> {
  var rng = random.new(seed)
  staples = List.filled_by(staple_count, n => "staple {n}").join(",")
  var lines = List<Text>.filled(30, staples)
  for product in 0..300 { lines.grow_by(rng.between(6, 9), "{product}") }
  for _ in 0..10 {
    lines.grow_by(rng.between(5, 7), "{rng.below(300)},{rng.below(300)}")
  }

  for _ in 0..12 {
    lines.push(List.filled_by(others_per_line, _ => "{rng.below(300)}").join(","))
  }

  rng.shuffle(edit lines)
  lines
}

test "no frequent pair is sifted out" (seed: Int, is_crowded: Bool) {
  lines = shop(seed, if is_crowded { 250 } else { 2 })
  index = samples.index_of(lines, 6, batch_lines: 1000)
  sifted = sift(index, List.filled_by(300, n => u32(staple_count + n)))
  expect (sifted is :crowded(_)) == is_crowded
  baskets = samples.baskets_in(index, lines).map(basket => basket.filter(p => p >= staple_count))
  for (product, better), count in samples.pair_counts(baskets) {
    if count < 6 { continue }
    match sifted {
      :narrowed(found) =>
        expect found.any(((root, some_more)) => root == product and some_more.has(better))
      :crowded(roots) => expect roots.has(product)
    }
  }

  if sifted is :narrowed(found) { expect found.sum(((_, mates)) => mates.size) <= 30 }
}
