part of subsets

spec fn are_steps_to(steps: [Step], chosen: [Product], products: [Product]) -> Bool {
  steps.size == chosen.size and every depth, step in steps {
    products.get(step.at) == chosen[depth] and step.hash == hash_of(chosen[..depth])
  }
}

// A walk visits the subset after `chosen`.
spec fn comes_after(subset: [Product], chosen: [Product]) -> Bool {
  claim not result or chosen.size > 0

  last = chosen.last() else return false
  start = chosen[..chosen.size - 1]
  comes_after(subset, start)
    or (start.is_prefix_of(subset) and (subset.size == start.size or subset[start.size] > last))
}

// The subset is still to come, for a walk that's about to try the product at `next`.
spec fn is_reachable(subset: [Product], products: [Product], chosen: [Product], next: Int) -> Bool {
  opaque

  comes_after(subset, chosen)
    or (chosen.is_prefix_of(subset)
      and (subset.size == chosen.size
        or (0 <= next < products.size and subset[chosen.size] >= products[next])))
}

proof fn stepping_on(subset: [Product], products: [Product], chosen: [Product], next: Int) {
  require is_ascending(products), is_ascending(subset), is_subset(subset, products)
  require 0 <= next < products.size, is_reachable(subset, products, chosen, next)
  claim is_reachable(subset, products, chosen + [products[next]], next + 1)
}
