// Looks up what else is on a product's longest receipts. The index only lists each product's
// baskets, so that takes a pass over it.
import parallel
import ./index { Index, Product }
import ./shelf { Basket, Shelf }
import ./thresholds { Positive }

// The receipts that have one product and lack another.
pub data Wanted { product: Product, lacking: Product }

// `length` is how many products the receipt has, up to 255.
data Place { shelf: Int, basket: Basket, length: u8 }

// Many requests may share a receipt that has the whole catalog, so each is held only once.
pub type Witnesses { places: List<List<Place>>, contents: List<Map<Basket, List<Product>>> }

// Finds the `most` longest receipts for each request.
pub fn Witnesses.new(index: Index, requests: [Wanted], most: Positive) -> Witnesses {
  lengths = parallel.map(index.shelves, shelf => lengths_on(shelf, index.sales.size))
  places = parallel.map(requests, wanted => wanted.longest(index, lengths, most))
  var baskets = List.filled(index.shelves.size, List<Basket>())
  for place in places.flatten() { baskets[place.shelf].push(place.basket) }
  contents = parallel.filled_by(baskets.size, number => {
    contents_of(baskets[number], index.shelves[number], index.sales.size)
  })

  Witnesses { places, contents }
}

// Returns the products on each of the request's receipts, in ascending order.
pub fn Witnesses.of(self, request: Int) -> List<[Product]> {
  @places[request].map(place => @contents[place.shelf][place.basket][..])
}

// A byte for each basket keeps them in the cache, and any that fills it is long enough.
fn lengths_on(shelf: Shelf, product_count: Size) -> List<u8> {
  var lengths = List.filled(shelf.size, u8(0))
  for product in 0..product_count {
    for basket in shelf.baskets_of(product) { lengths[basket] = lengths[basket].saturating_add(1) }
  }

  lengths
}

fn Wanted.longest(self, index: Index, lengths: [List<u8>], most: Positive) -> List<Place> {
  var places = List<Place>(), to_beat: u8 = 0
  for number, shelf in index.shelves {
    for basket in shelf.baskets_of(@product) {
      length = lengths[number][basket]
      if length <= to_beat or has(shelf.baskets_of(@lacking), basket) { continue }
      at = places.partition_point(each => each.length >= length)
      places.insert(at, Place { shelf: number, basket, length })
      places.truncate(most)
      if places.size == most { to_beat = places[most - 1].length }
    }
  }

  places
}

fn has(baskets: [Basket], basket: Basket) -> Bool {
  baskets.get(baskets.partition_point(each => each < basket)) == basket
}

fn contents_of(baskets: [Basket], shelf: Shelf, product_count: Size) -> Map<Basket, List<Product>> {
  var contents = Map<Basket, List<Product>>()
  if baskets.is_empty() { return contents }

  var is_wanted = List.filled(shelf.size, false)
  for basket in baskets { is_wanted[basket] = true }
  for product in 0..product_count {
    for basket in shelf.baskets_of(product) {
      if is_wanted[basket] { contents.get_or_insert(basket, []).push(u32(product)) }
    }
  }

  contents
}
