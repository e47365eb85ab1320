// Multilevel labels, such as 2.b.iii and 1(a)(iv).

part of counters

// A style for each level of a nested list. The last one is also used for any deeper level.
pub type Outline { levels: List<Style>, separator: Text } where levels.size > 0

pub fn Outline.new(levels: [Style], separator: Str = ".") -> Outline fails StyleError {
  if levels.is_empty() { fail :no_levels }
  Outline { levels, separator }
}

// Returns the label for a number at each level, from the outermost in.
pub fn Outline.write(self, numbers: [Int]) -> Text {
  var label = ""
  for depth, number in numbers {
    if depth > 0 { label.add(@separator) }
    label.add(@style_at(depth).write(number))
  }

  label
}

// Labels the items of a document, given how deep each is nested. The outermost depth is 0. A level
// that's skipped counts as having had its first item, so depths 0 and 2 give 1 and 1.1.1.
pub fn Outline.label_items(self, depths: [Size]) -> List<Text> {
  var numbers = List<Int>(), labels = List<Text>()
  for depth in depths {
    count_item(edit numbers, depth)
    labels.push(@write(numbers))
  }

  labels
}

// Changes one item's numbers to those of the next item.
fn count_item(edit numbers: List<Int>, depth: Size) {
  if depth < numbers.size {
    numbers.truncate(depth + 1)
    numbers[depth] += 1
  } else {
    numbers.grow_to(depth + 1, 1)
  }
}

fn Outline.style_at(self, depth: Size) -> read Style { @levels[min(depth, @levels.size - 1)] }
