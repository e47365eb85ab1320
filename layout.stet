// Labels a whole document whose levels each have their own form, as in 1. 1.1 (a) (i).

part of counters

// Whether a label has just the item's own counter, or every counter from the outermost down.
pub type Shows = counter | path

pub data Level { style: Style, shows: Shows = :counter }

// The form of each level of a document. The last one is also used for any deeper level.
pub type Layout { pub readonly levels: List<Level>, pub readonly start: Int } where levels.size > 0

pub type LayoutError =
  | no_levels
  // The item at this index would be numbered past the largest Int.
  | count_too_large(Int)

LayoutError is Shown {
  fn text(self) -> Text {
    match self {
      :no_levels => "a layout needs at least one level"
      :count_too_large(index) => "the item at index {index} would count past the largest integer"
    }
  }
}

// Declares a layout whose outermost level counts from `start`. The others count from 1.
pub fn Layout.new(levels: [Level], start: Int = 1) -> Layout fails LayoutError {
  claim fails == levels.is_empty()
  claim if succeeds { result.levels == levels and result.start == start }

  if levels.is_empty() { fail :no_levels }
  Layout { levels, start }
}

// Labels the items of a document, given how deep each is nested. The outermost depth is 0. As in an
// outline, a level that's skipped counts as having had its first item.
pub fn Layout.label_items(self, depths: [Size]) -> List<Text> fails LayoutError {
  claim if succeeds {
    result.size == depths.size and every item, label in result { label == @label_of(depths, item) }
  }

  // It's only refused at the first item that can't be counted.
  claim if succeeds { @can_count(depths, depths.size) }
  claim if fails {
    fails :count_too_large(item)
      and 0 <= item < depths.size
      and @can_count(depths, item)
      and not @can_count(depths, item + 1)
  }

  var numbers = List<Int>(), labels = List<Text>()
  for item, depth in depths {
    invariant numbers == @numbers_of(depths, item - 1)
    invariant labels.size == item and every i, label in labels { label == @label_of(depths, i) }
    invariant @can_count(depths, item)

    if numbers.get(depth) == Int.max_value() { fail :count_too_large(item) }
    count_item(edit numbers, depth, @start)
    labels.push(@write(numbers))
  }

  labels
}

// Returns the label of the item that has these numbers, from the outermost level down.
fn Layout.write(self, numbers: [Int]) -> Text {
  require numbers.size > 0
  claim result == @label_for(numbers)

  depth = numbers.size - 1
  own = @level_at(depth)
  path = if own.shows is :path { @write_path_above(numbers, depth) } else { "" }
  own.style.prefix + path + own.style.write_bare(numbers[depth]) + own.style.suffix
}

fn Layout.write_path_above(self, numbers: [Int], depth: Size) -> Text {
  require depth <= numbers.size
  claim result == @path_above(numbers, depth)

  var path = ""
  for outer in 0..depth {
    path.add(@level_at(outer).style.write_bare(numbers[outer]))
    path.add(".")
  }

  path
}

fn Layout.level_at(self, depth: Int) -> read Level {
  require depth >= 0
  claim result == @level(depth)

  @levels[min(depth, @levels.size - 1)]
}

// The claims are written in terms of these definitions, which are never compiled.

pub spec fn Layout.level(self, depth: Int) -> Level {
  @levels[max(0, min(depth, @levels.size - 1))]
}

// The label of one of a document's items.
pub spec fn Layout.label_of(self, depths: [Size], item: Int) -> [u8] {
  @label_for(@numbers_of(depths, item))
}

// An item's number at each level down to its own. A level that the item before it isn't inside
// starts afresh, and otherwise only the item's own level moves on.
pub spec fn Layout.numbers_of(self, depths: [Size], item: Int) -> [Int] {
  decreases item
  claim if 0 <= item < depths.size { result.size == depths[item] + 1 }
  claim every number in result { number >= Int.min_value() }

  depth = depths.get(item) else return []
  if item == 0 { return [@start] + ones(depth) }
  before = @numbers_of(depths, item - 1)
  if depth < before.size {
    before[..depth] + [before[depth] + 1]
  } else {
    before + ones(depth + 1 - before.size)
  }
}

spec fn ones(count: Int) -> [Int] {
  decreases count
  claim result.size == max(count, 0) and every one in result { one == 1 }

  if count <= 0 { [] } else { ones(count - 1) + [1] }
}

// Whether none of the first items has a number past the largest Int.
pub spec fn Layout.can_count(self, depths: [Size], count: Int) -> Bool {
  every item in 0..count {
    every number in @numbers_of(depths, item) { number <= Int.max_value() }
  }
}

spec fn Layout.label_for(self, numbers: [Int]) -> [u8] {
  number = numbers.last() else return []
  depth = numbers.size - 1
  own = @level(depth)
  path: [u8] = if own.shows is :path { @path_above(numbers, depth) } else { [] }
  own.style.prefix + path + own.style.bare_label_of(number) + own.style.suffix
}

// The counters of the levels outside this depth, each with a dot after it.
spec fn Layout.path_above(self, numbers: [Int], depth: Int) -> [u8] {
  decreases depth

  number = numbers.get(depth - 1) else return []
  @path_above(numbers, depth - 1) + @level(depth - 1).style.bare_label_of(number) + "."
}
