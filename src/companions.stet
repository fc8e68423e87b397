// Finds the products that often share a receipt with some others, for 64 of those at a time.
import parallel
import ./index { Index, Product }
import ./marking { Counts, Marker, cell }
import ./shelf { Shelf, aisle_size, together }
import ./strength { Evidence }
import ./thresholds { Positive }

// A product whose companions are wanted, and how many receipts they have to share with it.
pub data Host { product: Product, min_count: Positive }

// A product that's on at least the least count of a host's receipts. The evidence is for
// suggesting it, given the host.
pub data Companion { product: Product, evidence: Evidence }

// They're just the products that are frequent with the host, each once, with exact figures.
spec fn are_companions(found: [Companion], index: Index, host: Host) -> Bool {
  (every at, each in found {
    each.product < index.sales.size
      and each.evidence.both == together(index.shelves, each.product, host.product)
      and each.evidence.both >= host.min_count
      and index.sales.get(host.product) == each.evidence.given
      and index.sales.get(each.product) == each.evidence.suggested
      and every earlier in 0..at { found[earlier].product < each.product }
  })
    and every product in 0..index.sales.size {
      together(index.shelves, product, host.product) < host.min_count
        or any each in found { each.product == product }
    }
}

// Returns each host's companions, best seller first. A frequent host is one of its own.
pub fn find(index: Index, hosts: [Host]) -> List<List<Companion>> {
  claim result.size == hosts.size
  claim every at, host in hosts { are_companions(result[at], index, host) }

  groups = parallel.filled_by(hosts.size.ceil_div(aisle_size), number => {
    companions_of_group(index, hosts[number * aisle_size..].first_items(aisle_size))
  })

  List.filled_by(hosts.size, at => groups[at / aisle_size][at % aisle_size])
}

fn companions_of_group(index: Index, group: [Host]) -> List<List<Companion>> {
  require group.size <= aisle_size
  claim result.size == group.size
  claim every k, host in group { are_companions(result[k], index, host) }

  table = count_group(index, group)
  List.filled_by(group.size, k => companions_in(index, table, k, group[k]))
}

fn companions_in(index: Index, table: [Counts], k: Int, host: Host) -> List<Companion> {
  proved require 0 <= k < aisle_size, table.size == index.sales.size
  proved require are_counts(table, k, index.shelves, host.product)
  claim are_companions(result, index, host)

  var found = List<Companion>()
  for product, counts in table {
    if counts[k] < host.min_count { continue }
    (given, suggested) = (index.sales[host.product], index.sales[product])
    evidence = Evidence { given, suggested, both: counts[k] }
    found.push(Companion { product: u32(product), evidence })
  }

  found
}

spec fn are_counts(table: [Counts], k: Int, shelves: [Shelf], host: Product) -> Bool {
  every product in 0..table.size { cell(table, product, k) == together(shelves, product, host) }
}

// Returns how many receipts each product shares with each of the hosts.
fn count_group(index: Index, group: [Host]) -> List<Counts> {
  require group.size <= aisle_size
  claim result.size == index.sales.size
  claim every k, host in group { are_counts(result, k, index.shelves, host.product) }

  products = List.filled_by(index.sales.size, product => u32(product))
  marking.count(index.shelves, products, Group { hosts: group })
}

// A mark has a bit for each of the hosts.
data Group { hosts: [Host] } where hosts.size <= aisle_size

Group is Marker {
  is_exact = true

  spec fn stands_for(self, bit: Int, product: Int, _root: Int) -> Bool {
    0 <= bit < @hosts.size and product == @hosts[bit].product
  }

  fn first_marks(self, shelf: Shelf) -> List<u64> { marks_for(shelf, @hosts) }
}

fn marks_for(shelf: Shelf, group: [Host]) -> List<u64> {
  require group.size <= aisle_size
  claim result.size == shelf.size
  claim every basket, mark in result {
    every k, host in group { has_bit(mark, k) == shelf.has(host.product, basket) }
  }

  var marks = List.filled(shelf.size, u64(0))
  for done, host in group {
    invariant every basket, mark in marks {
      every k in 0..aisle_size {
        has_bit(mark, k) == (k < done and shelf.has(group[k].product, basket))
      }
    }

    marking.set_bit(shelf.baskets_of(host.product), done, edit marks)
  }

  marks
}
