// Follows chains of links, such as those from each variable to the ones that it's assigned to.

// Returns what's been `found`, and then all that any chain of links leads to from there.
pub fn reached_from<T: Key + Copy>(take found: Set<T>, links: Map<T, List<T>>) -> Set<T> {
  var next = 0
  while next < found.size {
    if links.get(found.key_at(next)) is some(linked) { found.extend(linked) }
    next += 1
  }

  found
}

expect reached_from(Set.of([1]), Map.of_pairs([(1, [2].list()), (2, [1, 3]), (4, [5])]))
  == Set.of([1, 2, 3])
