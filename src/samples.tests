// Receipts for the other modules' tests.
import random
import ./batch { Batch }
import ./index { Index }
import ./receipts { Receipts }

pub fn index_of(lines: [Text], min_count: Int, batch_lines: Int = 50) -> Index {
  var input = Receipts.new()
  for chunk in lines.chunks(batch_lines) { input.add(Batch.parse(chunk.join("\n"))) }
  Index.new(input, min_count)
}

// Makes receipts for a shop that sells a to h. Some products are staples and some are rare, so that
// there are both bitmaps and lists. Some always or often come with an earlier one.
pub fn random_lines(seed: Int, count: Size) -> List<Text> {
  names = ["d", "a", "g", "b", "h", "c", "f", "e"]
  var rng = random.new(seed), baskets = List.filled(count, List<Text>())
  for at, name in names {
    alone = [0.0, 0.003, 0.01, 0.02, 0.3, 0.6, 0.95][rng.below(7)]
    with_leader = [0.0, 0.0, 0.7, 1.0][rng.below(4)]
    leader = names[rng.below(at + 1)]
    for edit basket in baskets {
      if rng.chance(alone) or (basket.has(leader) and rng.chance(with_leader)) { basket.push(name) }
    }
  }

  baskets.map(basket => basket.join(","))
}
