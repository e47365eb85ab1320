// Compares generated styles and outlines with the plain model.

import counters { Outline }
import ./plain {
  Bound, Draft, Small, declare_chain, labels_of, model_of, plain_expresses, plain_write, pool,
}

fn check_chain(drafts: [Draft], picks: [Small]) {
  chain = drafts.map(model_of)
  style = declare_chain("s", chain)
  for number in -45..=45 {
    expect style.write(number) == plain_write(chain, number)
    expect style.can_express(number) == plain_expresses(chain[0], number)
  }

  // Every label is read, and so are some texts that are probably not labels.
  labels = labels_of(chain)
  var texts = labels.near.keys()
  for size in 0..=picks.size { texts.push(picks[..size].map(pick => pool[pick]).join("")) }
  for text in texts {
    numbers = labels.readings(text)
    expect style.readings(text) == numbers

    inside = numbers.filter(number => chain[0].range.from <= number <= chain[0].range.to)
    meant = if inside.is_empty() { numbers } else { inside }
    match meant {
      [] => expect style.read(text) fails :not_a_label
      [number] => expect style.read(text) == number
      else => expect style.read(text) fails :ambiguous(listed) and listed == meant
    }
  }
}

test "a style writes and reads as the model does" (draft: Draft, picks: [Small; 5]) {
  check_chain([draft], picks)
}

test "so does a chain of fallbacks" (drafts: [Draft; 3], picks: [Small; 5]) {
  check_chain(drafts, picks)
}

// Some of these are also symbols or signs.
const joints: List<Text> = ["", ".", "-", "†", "‡", "a", "..", ".1"]

data Level { draft: Draft, prefix: Small, suffix: Small, number: Bound }

test "an outline never cuts a label in the wrong place" (levels: [Level; 3], separator: Small) {
  styles = levels.map(level => {
    declare_chain("s", [model_of(level.draft)]).wrapped(joints[level.prefix], joints[level.suffix])
  })

  outline = Outline(styles, joints[separator])
  var numbers = List<Int>(), read_alone = List<Int>()
  for depth, level in levels {
    numbers.push(level.number)
    label = outline.write(numbers)
    read_alone.push(styles[depth].read(styles[depth].write(level.number)) catch :ambiguous(_) {
      expect outline.read(label) fails :ambiguous(_) | :levels_run_together(_)
      return
    })

    read_back = outline.read(label) catch :levels_run_together(_) { return }
    expect read_back == read_alone
  }
}
