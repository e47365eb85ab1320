// Compares `recover` with a plain model, which lists every nesting that fits and then picks one.

import counters { Item, Layout, Level, Range, Shows, Style, common_styles, recover }
import ../test/support/samples { punctuation, runs }

// `style` is a position among the offered styles, and `marks` is one in the punctuation.
data Form { style: Size, marks: Size, shows: Shows }

// `numbers` has each item's number at each level down to its own.
data Nesting { forms: List<Form>, numbers: List<List<Int>> }

// The offered styles, and each of them without its wrapping.
data Model { styles: List<Style>, bare: List<Style> }

fn model_of(styles: [Style]) -> Model {
  Model { styles, bare: styles.map(style => style.wrapped("", "")) }
}

fn Model.wrapping(self, form: Form) -> (Text, Text) {
  (before, after) = punctuation[form.marks]
  (before + @styles[form.style].prefix, @styles[form.style].suffix + after)
}

fn Model.label(self, forms: [Form], numbers: [Int]) -> Text {
  own = forms[numbers.size - 1]
  counters = List.filled_by(numbers.size, i => @bare[forms[i].style].write(numbers[i]))
  (prefix, suffix) = @wrapping(own)
  prefix + (if own.shows is :path { counters } else { counters.last_items(1) }).join(".") + suffix
}

// Whether the nesting's last item has this label, and its levels keep to the rules.
fn Model.fits(self, nesting: Nesting, label: Str) -> Bool {
  if @label(nesting.forms, nesting.numbers[nesting.numbers.size - 1]) != label { return false }

  for depth, form in nesting.forms {
    first = if depth == 0 { nesting.numbers[0][0] } else { 1 }
    if not @styles[form.style].can_express(first) { return false }
  }

  ones = nesting.forms.filter(form => form.shows is :counter).map(form => @label([form], [1]))
  nesting.forms[0].shows is :counter and Set.of(ones).size == ones.size
}

fn Model.forms_for(self, label: Str) -> List<Form> {
  var forms = List<Form>()
  for style in 0..@styles.size {
    for marks in 0..punctuation.size {
      for shows in Shows.all { forms.push(Form { style, marks, shows }) }
    }
  }

  forms.filter(form => label.starts_with(@wrapping(form).0) and label.ends_with(@wrapping(form).1))
}

fn Model.first_nestings(self, label: Str) -> List<Nesting> {
  @forms_for(label)
    .flat_map(form => {
      (prefix, suffix) = @wrapping(form)
      starts = @styles[form.style].wrapped(prefix, suffix).readings(label)
      starts.map(start => Nesting { forms: [form], numbers: [[start]] })
    })
    .filter(nesting => @fits(nesting, label))
}

fn Model.longer_nestings(self, nestings: [Nesting], label: Str) -> List<Nesting> {
  new_forms = @forms_for(label)
  var longer = List<Nesting>()
  for nesting in nestings {
    last = nesting.numbers[nesting.numbers.size - 1]
    for depth, number in last {
      longer.push(Nesting { ..nesting, numbers: nesting.numbers + [last[..depth] + [number + 1]] })
    }

    opened = Nesting { ..nesting, numbers: nesting.numbers + [last + [1]] }
    if last.size < nesting.forms.size {
      longer.push(opened)
    } else {
      for form in new_forms {
        longer.push(Nesting { ..opened, forms: nesting.forms + [form] })
      }
    }
  }

  longer.filter(nesting => @fits(nesting, label))
}

// The nesting with the lowest of these keys is taken.
fn preference(nesting: Nesting) -> (List<Int>, Int, List<Size>, Size, Int) {
  numbers = nesting.numbers
  moves = List.filled_by(numbers.size - 1, i => {
    if numbers[i + 1].size > numbers[i].size { 0 } else { -numbers[i + 1].size }
  })

  farthest = numbers.map(item => item[0].abs()).max() else 0
  (moves, farthest, nesting.forms.map(form => form.style), nesting.forms[0].marks, numbers[0][0])
}

// Checks what's recovered from the labels, given all of the nestings that fit them.
fn Model.check(self, labels: [Text], nestings: [Nesting]) {
  best = nestings.min_by(preference) else {
    expect recover(labels, @styles) fails :no_nesting(index) and index == labels.size - 1
    return
  }

  found = recover(labels, @styles)
  expect found.items == List.filled_by(labels.size, i => {
    numbers = best.numbers[i]
    is_doubtful = nestings.any(other => other.numbers[i].size != numbers.size)
    Item { depth: Size(numbers.size - 1), numbers, is_doubtful }
  })

  expect found.layout.levels.map(level => {
    (level.style.name, (level.style.prefix, level.style.suffix), level.shows)
  }) == best.forms.map(form => (@styles[form.style].name, @wrapping(form), form.shows))

  starts =
    nestings.filter(other => other.forms[0] == best.forms[0]).map(other => other.numbers[0][0])
  expect found.layout.start == best.numbers[0][0]
  expect found.other_starts == Set.of(starts).keys().filter(n => n != found.layout.start).sorted()
  expect found.layout.label_items(found.items.map(item => item.depth)) == labels
}

// Checks each beginning of a document. Returns whether all of it fits.
fn Model.check_document(self, labels: [Text]) -> Bool {
  var nestings = List<Nesting>()
  for index, label in labels {
    nestings = if index == 0 { @first_nestings(label) } else { @longer_nestings(nestings, label) }
    @check(labels[..index + 1], nestings)
    if nestings.is_empty() {
      expect recover(labels, @styles) fails :no_nesting(at) and at == index
      return false
    }
  }

  true
}

// Checks every way to go on with up to `room` more labels from the vocabulary.
fn Model.check_all(self, labels: [Text], nestings: [Nesting], vocabulary: [Text], room: Int) {
  @check(labels, nestings)
  if room == 0 or nestings.is_empty() { return }
  for label in vocabulary {
    @check_all(labels + [label], @longer_nestings(nestings, label), vocabulary, room - 1)
  }
}

test "every short document of letters and numerals is recovered as the model says" {
  model = model_of([counters.lower_roman, counters.lower_alpha, counters.lower_repeated])
  first = each("h", "i", "(h)")
  vocabulary: List<Text> = ["a", "i", "ii", "j", "(i)", "h.i", "i.i"]
  model.check_all([first], model.first_nestings(first), vocabulary, 4)
}

// These share labels, and have dots and punctuation in their symbols and their wrappings.
fn awkward_styles() -> List<Style> {
  fallback = Style("fallback", :symbolic(["b", "a"]), Range { from: -3, to: 6 })
  [
    Style("letters", :alphabetic(["a", "b"])),
    Style("backward", :alphabetic(["b", "a"])),
    runs(),
    Style("dotted", :alphabetic(["a", "a.a", "."])),
    Style("stopped", :symbolic(["a.", "a", "(a)"])),
    Style("marks", :symbolic(["a"])),
    Style("signed", :positional(["b", "a"]), negative: "a"),
    Style("late", :alphabetic(["a", "b"]), Range { from: 2, to: 4 }, fallback),
    Style("short", :symbolic(["a", "b"]), Range { from: 1, to: 1 }, fallback),
    Style("led", :alphabetic(["a", "b"])).wrapped("a.", ""),
    Style("trailed", :symbolic(["a", "b"])).wrapped("", "."),
    counters.decimal,
  ]
}

type Pick = Size where it <= 11
type Picks = List<Pick> where 1 <= it.size <= 4
type Start = Int where -3 <= it <= 24
type Moves = List<Pick> where it.size <= 12

// How to write a document, and a slip that puts one of its labels in place of another.
data Draft { levels: [(Pick, Pick, Shows); 4], start: Start, moves: Moves, slip: (Pick, Pick)? }

// Each move opens a level, goes out to one, or writes several items of the current one.
fn Draft.labels(self, styles: [Style], marks: [Size], longest_run: Size) -> List<Text> {
  levels = @levels.map(((pick, mark, shows)) => {
    style = styles[pick % styles.size]
    (before, after) = punctuation[marks[mark % marks.size]]
    Level { style: style.wrapped(before + style.prefix, style.suffix + after), shows }
  })

  var depths: List<Size> = [0]
  for move in @moves {
    last = depths[depths.size - 1]
    match move {
      0..=3 => depths.push(min(last + 1, 4))
      4..=7 => depths.push(Size(max(last - (move - 4), 0)))
      else => depths.grow_by(max(longest_run - (move - 8), 1), last)
    }
  }

  var labels = Layout(levels, @start).label_items(depths)
  if @slip is some((from, to)) { labels[to % labels.size] = labels[from % labels.size] }
  labels
}

test "a document in the default styles is recovered as the model says" (draft: Draft) {
  writers = [counters.lower_alpha, counters.lower_roman, counters.decimal, counters.lower_repeated]
  _ = model_of(common_styles).check_document(draft.labels(writers, [4, 0, 1], longest_run: 8))
}

test "so is one in styles that are easily mistaken for each other" (picks: Picks, draft: Draft) {
  all = awkward_styles()
  styles = picks.map(pick => all[pick])
  near_zero = Draft { ..draft, start: draft.start % 4 }
  _ = model_of(styles).check_document(near_zero.labels(styles, [0, 1, 0, 4], longest_run: 2))
}

// The fills are also symbols, dots and punctuation. Each style is offered with and without padding.
test "and so is one in padded styles" (paddings: [(Pick, Pick, Pick); 2], draft: Draft) {
  all = awkward_styles()
  fills = counters.each_char("a0.(")
  styles = paddings.flat_map(((pick, width, fill)) => {
    [all[pick].padded(2 + width % 3, fills[fill % fills.size]), all[pick]]
  })

  near_zero = Draft { ..draft, start: draft.start % 4 }
  _ = model_of(styles).check_document(near_zero.labels(styles, [0, 1, 0, 4], longest_run: 2))
}
