// make_receipts [OPTIONS] > FILE
//
// Writes the receipts that README.md's times are for.
import cli
import io
import parallel
import random { Rng }

const product_count = 40_000
const recipe_count = 400
const longest_shop = 150

// The product of rank r sells in proportion to 1 / (r + this).
const rank_offset = 4.0

// The deposit comes with either of the drinks.
const drinks = [11, 23]
const deposit = product_count

const receipts_per_piece = 10_000
const pieces_at_once = 64

type Naming = barcodes | short | long

// Writes made-up receipts of a supermarket chain.
data Options {
  receipts: Size = 100_000_000,  // how many to write
  names: Naming = :barcodes,     // what products are called
}

Options is cli.Cli { names as "--names" }

type Chain { names: List<Text>, recipes: List<List<Int>> }

fn Chain.new(naming: Naming) -> Chain {
  var rng = random.new(0)
  Chain {
    names: List.filled_by(product_count + 1, product => name_for(edit rng, product, naming)),
    recipes: List.filled_by(recipe_count, number => {
      List.filled_by(rng.between(2, 6), _ => {
        if number % 2 == 0 { popular_product(edit rng) } else { rng.between(20, 5000) }
      })
    }),
  }
}

fn name_for(edit rng: Rng, product: Int, naming: Naming) -> Text {
  var name = ""
  letters = match naming {
    :barcodes => return "{rng.between(40_000_000, 89_999_999)}{product.zero_pad(5)}"
    :short => rng.below(7)
    :long => rng.between(8, 29)
  }

  for _ in 0..letters { name.push(u8('a' + rng.below(26))) }
  name + product.to_radix(36, 4)
}

fn popular_product(edit rng: Rng) -> Int {
  rank = rank_offset * (F64(product_count) / rank_offset + 1.0).pow(rng.float()) - rank_offset
  rank.to_int_clamped(0, product_count - 1)
}

fn Chain.shop(self, edit rng: Rng) -> List<Int> {
  mean_size = if rng.chance(0.1) { 30.0 } else { 6.3 }
  size = (1.0 - mean_size * (1.0 - rng.float()).ln()).to_int_clamped(1, longest_shop)
  var bought = List.filled_by(size, _ => popular_product(edit rng))
  if rng.chance(0.3) {
    bought.append(@recipes[rng.below(recipe_count)].filter(_ => rng.chance(0.85)))
  }

  if drinks.any(drink => bought.has(drink)) { bought.push(deposit) }
  rng.shuffle(edit bought)
  bought
}

fn Chain.receipts(self, first: Int, count: Int) -> Text {
  var rng = random.stream(1, first), text = ""
  for _ in 0..count {
    for at, product in @shop(edit rng) {
      if at > 0 { text.push(',') }
      text.add(@names[product])
      if rng.chance(0.1) { text.add("*{rng.between(2, 6)}") }
    }

    text.push('\n')
  }

  text
}

fn main() -> u8 {
  options = cli.read<Options>("make_receipts") catch e { return cli.report(e) }
  chain = Chain.new(options.names)
  for start in 0..options.receipts by receipts_per_piece * pieces_at_once {
    pieces = parallel.filled_by(pieces_at_once, piece => {
      first = start + piece * receipts_per_piece
      chain.receipts(first, min(receipts_per_piece, options.receipts - first))
    })

    for piece in pieces { io.write_stdout(piece) }
  }

  0
}
