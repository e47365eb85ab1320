// Compares generated outlines with the plain model.

import counters { Outline }
import ./plain { Bound, Draft, Model, declare_chain, model_of, plain_write }

// Some of these are also symbols or signs, and ‡ starts with the same two bytes as the symbol †.
const joints: List<Text> = ["", ".", "-", "†", "‡", "a", "..", ".1", "/", "9", "b.", ") "]

type Joint = Size where it < 12

data Level { draft: Draft, fallback: Draft?, prefix: Joint, suffix: Joint, number: Bound }

fn Level.chain(self) -> List<Model> {
  var chain: List<Model> = [model_of(@draft)]
  if @fallback is some(next) { chain.push(model_of(next)) }
  chain
}

// Whether the text that follows a counter is empty, or starts with a character that could be in it.
fn runs_together(chain: [Model], following: Str) -> Bool {
  mark = following.char_list().first() else return true
  mark.is_digit() or chain.any(model => {
    model.sign.char_list()[1..].has(mark)
      or model.symbols.any(symbol => symbol.char_list().has(mark))
      or (model.padding is some((width, fill)) and width > 1 and fill == "{mark}")
  })
}

test "an outline reads each level as it would alone, unless the levels run together" (
  levels: [Level; 3],
  separator: Joint,
) {
  styles = levels.map(level => {
    declare_chain("s", level.chain()).wrapped(joints[level.prefix], joints[level.suffix])
  })

  outline = Outline(styles, joints[separator])
  var numbers = List<Int>(), parts = List<Text>(), read_alone = List<Int>()
  for depth in 0..5 {
    level = levels[min(depth, 2)]
    number = levels[depth % 3].number
    numbers.push(number)
    parts.push(joints[level.prefix] + plain_write(level.chain(), number) + joints[level.suffix])
    label = parts.join(joints[separator])
    expect outline.write(numbers) == label

    following = joints[level.suffix] + joints[separator] + joints[levels[min(depth + 1, 2)].prefix]
    if runs_together(level.chain(), following) {
      expect outline.read(label) fails :levels_run_together(at) and at == depth
      return
    }

    read_alone.push(styles[min(depth, 2)].read(parts[depth]) catch :ambiguous(shared) {
      expect outline.read(label) fails :ambiguous(listed) and listed == shared
      return
    })

    expect outline.read(label) == read_alone
  }
}

type Depth = Size where it <= 9

// An item's number at a level counts the items that have started that level since a shallower one.
test "a document's items are numbered by counting" (items: List<Depth>) {
  depths = items.map(depth => Size(depth))
  labels = Outline([counters.decimal]).label_items(depths)
  expect labels.size == depths.size

  for at, depth in depths {
    numbers = List.filled_by(depth + 1, level => {
      start = (depths[..at].find_last_where(earlier => earlier < level) else -1) + 1
      "{1 + depths[start + 1..at + 1].count(later => later == level)}"
    })

    expect labels[at] == numbers.join(".")
  }
}
