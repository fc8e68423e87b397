// Rules out products that can't help to make a rival. Nearly every choice of a standing order's
// products is on plenty of receipts, so their counts alone would leave trillions to try.
//
// A row is a hit if it has the suggested product, and otherwise a miss. A rival's hits are worth
// more than its misses cost. Giving a product sheds the rows that lack it, so each miss either
// costs its price, or is shed along with some hits. The miss is charged the lesser of the two, and
// each product that could shed it pays that much from the worth of the hits that it would shed too.
// No worth is spent twice, so whichever products are given, they lose at least all of the charges.
import masks
import ./bitmaps
import ./grid { block_rows }
import ./strength { Evidence }

// A row that lacks more products than this, or over a quarter of them, neither pays nor is charged.
// It would make little difference, and ordinary receipts are nearly all like that.
const most_lacked = 12

// A product's bitmap, and how many rows it shares with the suggested product's.
pub data Counted { bitmap: [u64], both: Size }

// What a hit is worth, and what a miss costs.
data Prices { hit: i128, miss: i128 }

fn Prices.against(own: Evidence) -> Prices {
  // The hits are worth more just when the suggestion's confidence is under 1.1 times theirs.
  claim every hits: u32 {
    every misses: u32 {
      (result.hit * hits > result.miss * misses)
        == (10 * own.both * (hits + misses) < 11 * hits * own.given)
    }
  }

  Prices { hit: 11 * i128(own.given) - 10 * i128(own.both), miss: 10 * i128(own.both) }
}

// `lacks` has the positions of the candidates that would shed it.
data Row { is_hit: Bool, lacks: List<Int> = [] }

// A candidate pays from its `hits`, last first. `funds` is the worth that they have left, and
// `spent` is what they've lost, to it or to others.
data Account { hits: List<Int> = [], funds: i128 = 0, spent: i128 = 0 }

// `worth` has what's left of each of the rows.
data Ledger { rows: [Row], worth: List<i128>, accounts: List<Account> }

// `so_far` counts the rows and their hits, which aren't a rival themselves. If any choice of the
// candidates makes them one, some choice of those that it keeps does. It puts the best to try last.
pub fn keep_promising(
  edit candidates: List<Counted>,
  suggested: [u64],
  so_far: Evidence,
  own: Evidence,
) {
  prices = Prices.against(own)
  (near, lasting_misses) = near_rows(candidates, suggested, so_far.given)
  var ledger = Ledger.new(near, candidates.size, prices.hit)
  var margin = prices.hit * so_far.both - prices.miss * lasting_misses
  for row in near {
    if not row.is_hit { margin -= ledger.charge(row.lacks, prices.miss) }
  }

  var kept = List<(i128, Counted)>()
  for at, each in candidates {
    shed_hits = so_far.both - each.both
    shed_misses = so_far.given - bitmaps.count(each.bitmap) - shed_hits
    spent = ledger.accounts[at].spent

    // Giving it also loses whatever its hits are still worth.
    if shed_misses > 0 and prices.hit * shed_hits - spent < margin {
      kept.push((prices.miss * shed_misses + spent, each))
    }
  }

  kept.sort_by(each => each.0)
  candidates.clear()
  for (_, each) in take kept { candidates.push(each) }
}

// Returns the rows that lack only a few candidates, fewest first, and how many misses lack none.
fn near_rows(candidates: [Counted], suggested: [u64], row_count: Size) -> (List<Row>, Int) {
  most = min(candidates.size / 4, most_lacked)
  var rows = List<Row>(), lasting_misses = 0
  for block, hits in suggested {
    // Item n has the rows that lack at most n of the candidates so far.
    var within = [u64.max_value() >> max((block + 1) * block_rows - row_count, 0); most_lacked + 1]
    for each in candidates {
      word = each.bitmap[block]
      for n in reverse 0..most { within[n + 1] = (within[n + 1] & word) | within[n] }
      within[0] &= word
      if within[most] == 0 { break }
    }

    lasting_misses += (within[0] & ~hits).count_ones()
    near = within[most] & ~within[0]
    if near == 0 { continue }
    first = rows.size
    each_bit(near, bit => rows.push(Row { is_hit: hits & bit != 0 }))
    for at, each in candidates {
      each_bit(near & ~each.bitmap[block], bit => {
        rows[first + (near & (bit - 1)).count_ones()].lacks.push(at)
      })
    }
  }

  rows.sort_by_int(row => row.lacks.size)
  (rows, lasting_misses)
}

inline fn each_bit(word: u64, visit: fn(u64)) {
  var rest = word
  while rest != 0 {
    visit(u64(1) << masks.first_set_bit(rest))
    rest = masks.clear_first_set_bit(rest)
  }
}

// A candidate pays first from the hits that the fewest others could use.
fn Ledger.new(rows: [Row], candidates: Size, worth: i128) -> Ledger {
  var accounts = List.filled(candidates, Account {})
  for number, row in reverse rows {
    if not row.is_hit { continue }
    for at in row.lacks {
      accounts[at].hits.push(number)
      accounts[at].funds += worth
    }
  }

  Ledger { rows, worth: List.filled(rows.size, worth), accounts }
}

// Returns as much of the price as every one of the payers has paid.
fn Ledger.charge(edit self, payers: [Int], price: i128) -> i128 {
  var charge = price
  for at in payers { charge = min(charge, @accounts[at].funds) }

  // They may share hits, so one's payment can leave the next short.
  for at in payers { charge = @pay(at, charge) }
  charge
}

// Returns how much of the amount the payer's hits had left.
fn Ledger.pay(edit self, payer: Int, amount: i128) -> i128 {
  var paid: i128 = 0
  while paid < amount and @accounts[payer].hits.last() is some(hit) {
    part = min(amount - paid, @worth[hit])
    paid += part
    @worth[hit] -= part
    for at in @rows[hit].lacks {
      @accounts[at].funds -= part
      @accounts[at].spent += part
    }

    if @worth[hit] == 0 { @accounts[payer].hits.pop() }
  }

  paid
}
