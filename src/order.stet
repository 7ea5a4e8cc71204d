// Works out which orders a record's fields may be stored in. MARC lets that differ from the
// directory's order, and it often does in a record that was edited in place.

import ./marc
import ./rules

// Returns orders of the entries' indexes. The directory's own is first, and none is repeated.
pub fn possible_orders(stretch: [u8], count: Size) -> List<List<Size>> {
  claim every order in result { rules.is_order(order, count) }

  listed: List<Size> = List.filled_by(count, index => index)
  var orders: List<List<Size>> = [listed]
  positions = listed.filter_map(index => marc.field_position(stretch, index))
  if positions.size == count {
    orders.push_unique(listed.sorted_by(index => positions[index]))
  }

  if by_lengths(stretch, listed) is some(order) and order != listed {
    orders.push_unique(order)

    // If entries of one length could change places, this order differs, and the two will tie.
    if by_lengths(stretch, listed.reversed()) is some(other) { orders.push_unique(other) }
  }

  orders
}

// Gives each field that the terminators mark out an entry of its length. It prefers one that has
// its position too, and then the first in `entries`. It's none unless every entry is used.
fn by_lengths(stretch: [u8], entries: [Size]) -> List<Size>? {
  claim if result is some(order) { rules.is_order(order, entries.size) }

  body = try stretch.slice(marc.entry_at(entries.size) + 1, stretch.size)
  var length_at = Map<Int, Int>(), position = 0
  for text in body.split(marc.field_terminator) {
    if length_at.size == entries.size { break }
    length_at[position] = text.size + 1
    position += text.size + 1
  }

  var placed = Map<Int, Size>(), spare = Map<Int, Deque<Size>>()
  for index in entries {
    length = try marc.field_length(stretch, index)
    if marc.field_position(stretch, index) is some(at)
        and length_at.get(at) == length
        and not placed.has(at) {
      placed[at] = index
    } else {
      spare.get_or_insert(length, Deque()).push_back(index)
    }
  }

  var order = List<Size>()
  for at, length in length_at {
    order.push(try (placed.get(at) else spare.get_or_insert(length, Deque()).pop_front()))
  }

  if has_each_once(order, entries.size) { order } else { none }
}

fn has_each_once(order: [Size], count: Size) -> Bool {
  claim result == rules.is_order(order, count)

  var is_used = List.filled(count, false)
  for index in order {
    if index >= count or is_used[index] { return false }
    is_used[index] = true
  }

  order.size == count
}
