// Deals out what's found across a whole history to the pages that show it.

// An item for the village or parish at this position in the history.
pub data Entry<T> { at: Int, item: T }

// For each of this many places, its own items in their order.
pub fn by_place<T: Equal + Copy>(entries: [Entry<T>], places: Size) -> List<List<T>> {
  claim result.size == places
  claim every at, group in result {
    group == entries.filter(entry => entry.at == at).map(entry => entry.item)
  }

  claim every entry in entries { 0 <= entry.at < places and result[entry.at].has(entry.item) }

  var groups = List.filled(places, List<T>())
  for entry in entries { groups[entry.at].push(entry.item) }

  groups
}
