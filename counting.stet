// Numbers a nested document's items, for outlines, layouts and recovery alike.

part of counters

// Changes one item's numbers to those of the next item, which is at this depth. Before the first
// item, there are none. The outermost level counts from `start`, and the others from 1.
fn count_item(edit numbers: List<Int>, depth: Size, start: Int) {
  if depth < numbers.size {
    numbers.truncate(depth + 1)
    numbers[depth] += 1
  } else {
    if numbers.is_empty() { numbers.push(start) }
    numbers.grow_to(depth + 1, 1)
  }
}
