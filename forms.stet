// What a label means for one level of a document. recovering.stet has the plan.

part of counters

// One way in which a level could be written.
type Form {
  level: Level,
  // The position of its style among those that were offered.
  rank: Size,
  // Its style without the wrapping.
  bare: Style,
  label_for_one: Text,
}
  claim @bare == Style { ..@level.style, prefix: "", suffix: "" }
  claim @label_for_one == @level.style.label_of(1)

// What the levels outside a slot have to do with a label.
type Outside =
  // The label is taken to be a counter alone. If one of them writes 1 like that, a new level can't.
  | counter(is_taken: Bool)
  // It's taken to be a path, and their counters fill it from one of these bytes to the other.
  | path(from: Size, to: Size)

fn Form.new(level: Level, rank: Size) -> Form {
  claim result.level == level

  Form { level, rank, bare: level.style.wrapped("", ""), label_for_one: level.style.write(1) }
}

// Returns every form of these styles, in the order that settles ties.
fn forms_of(styles: [Style]) -> List<Form> {
  claim are_forms_of(result, styles)
  claim every form in result { form.level.style.is_offered(styles) }

  var forms = List<Form>()
  for rank, plain in styles {
    for tried, marks in punctuation {
      invariant every level: Level {
        every i in 0..styles.size {
          every k in 0..punctuation.size {
            if (i < rank or (i == rank and k < tried))
                and level.style.is_punctuated(styles[i], punctuation[k]) {
              any form in forms { form.level == level }
            }
          }
        }
      }

      style = plain.punctuated(marks)
      forms.push(Form(Level { style, shows: :counter }, rank))
      forms.push(Form(Level { style, shows: :path }, rank))
    }
  }

  forms
}

// Returns each slot that the outermost level could have after a document's first label.
fn outermost_slots(forms: [Form], label: Str) -> List<Slot> fails ReadError {
  claim if succeeds {
    every slot: Slot {
      if is_outermost(forms, slot, label) { result.has(slot) }
    }
  }

  claim if fails {
    fails :too_many_splits and any form in forms { form.level.style.has_shared_spelling() }
  }

  var slots = List<Slot>()
  for index, form in forms {
    invariant every slot: Slot {
      if slot.form < index and is_outermost(forms, slot, label) { slots.has(slot) }
    }

    if form.level.shows is :path { continue }
    style = form.level.style
    starts = style.readings(label).filter(number => style.can_express(number))
    slots.append(starts.map(number => Slot { form: index, is_open: true, number }))
  }

  slots
}

// Returns a slot for each form in which the label could be the first of a level not used before.
fn new_slots(forms: [Form], label: Str, outside: Outside) -> List<Slot> {
  claim every slot: Slot {
    if is_new(forms, slot, label, outside) { result.has(slot) }
  }

  var slots = List<Slot>()
  for index, form in forms {
    if form.opened(index, label, outside) is some(slot) { slots.push(slot) }
  }

  slots
}

// Returns the slot that the label would give a new level of this form, which is at `index`.
inline fn Form.opened(self, index: Size, label: Str, outside: Outside) -> Slot? {
  if outside is :counter(is_taken: true) { return none }
  slot = try @counted(Slot { form: index }, label, outside)
  if @level.style.can_express(1) { slot } else { none }
}

// Returns the ways to take a label before any level has been looked at. A path could start after
// any of the prefixes that the label has.
fn ways_to_take(forms: [Form], label: Str) -> List<Outside> {
  claim every outside: Outside {
    if is_way_to_take(forms, label, outside) { result.has(outside) }
  }

  var ways: List<Outside> = [:counter(is_taken: false)]
  for form in forms {
    prefix = form.level.style.prefix
    if label.starts_with(prefix) { ways.push_unique(:path(from: prefix.size, to: prefix.size)) }
  }

  ways
}

// Returns the slot with its next number, if that's written as the label. A closed one opens at 1.
fn Form.counted(self, slot: Slot, label: Str, outside: Outside) -> Slot? {
  claim every next: Slot {
    if @counts(slot, next, label, outside) { result == next }
  }

  style = @level.style
  start = match outside {
    :counter(_) if @level.shows is :counter => style.prefix.size
    :path(from, to) if @level.shows is :path and from == style.prefix.size => to
    else => return none
  }

  if start > label.size or not label.starts_with(style.prefix) { return none }
  counter = try label.bytes[start..].strip_suffix(style.suffix)
  number = try slot.number.checked_add(1)
  if @bare.is_written_as(number, counter) { Slot { ..slot, is_open: true, number } } else { none }
}

// Returns what's outside the slots that follow this one, or none if the label can't be theirs.
fn Form.entered(self, slot: Slot, label: Str, outside: Outside) -> Outside? {
  claim every deeper: Outside {
    if @enters(slot, label, outside, deeper) { result == deeper }
  }

  if not slot.is_open { return none }
  match outside {
    :counter(is_taken) =>
      :counter(is_taken or (@level.shows is :counter and @label_for_one == label))
    :path(from, to) => {
      rest = try label.bytes.slice(to, label.size)
      after_counter = try rest.strip_prefix(@level.style.write_bare(slot.number))
      inside = try after_counter.strip_prefix(".")
      :path(from, label.size - inside.size)
    }
  }
}

// The claims are written in terms of these definitions, which are never compiled.

spec fn are_forms_of(forms: [Form], styles: [Style]) -> Bool {
  forms.size <= 1 << 56 and every level: Level {
    if level.style.is_offered(styles) {
      any form in forms { form.level == level }
    }
  }
}

spec fn is_outermost(forms: [Form], slot: Slot, label: [u8]) -> Bool {
  form = forms.get(slot.form) else return false
  slot.is_open
    and form.level.shows is :counter
    and form.level.style.own.expresses(slot.number)
    and form.level.style.label_of(slot.number) == label
}

spec fn is_new(forms: [Form], slot: Slot, label: [u8], outside: Outside) -> Bool {
  form = forms.get(slot.form) else return false
  outside != :counter(is_taken: true)
    and form.level.style.own.expresses(1)
    and form.counts(Slot { form: slot.form }, slot, label, outside)
}

spec fn is_way_to_take(forms: [Form], label: [u8], outside: Outside) -> Bool {
  match outside {
    :counter(is_taken) => not is_taken
    :path(from, to) => from == to and any form in forms {
      from == form.level.style.prefix.size and label.starts_with(form.level.style.prefix)
    }
  }
}

// Whether the label takes a slot of this form to its next number.
spec fn Form.counts(self, slot: Slot, next: Slot, label: [u8], outside: Outside) -> Bool {
  style = @level.style
  next.form == slot.form and next.is_open and next.number == slot.number + 1 and match outside {
    :counter(_) => @level.shows is :counter and label == style.label_of(next.number)
    :path(from, to) => @level.shows is :path
      and from == style.prefix.size
      and label.starts_with(style.prefix)
      and to <= label.size
      and label[to..] == style.bare_label_of(next.number) + style.suffix
  }
}

// Whether the label could be inside a slot of this form, with `deeper` outside it there.
spec fn Form.enters(self, slot: Slot, label: [u8], outside: Outside, deeper: Outside) -> Bool {
  slot.is_open and match outside {
    :counter(is_taken) => deeper
      == :counter(is_taken or (@level.shows is :counter and @level.style.label_of(1) == label))
    :path(from, to) => deeper is :path(start, end)
      and start == from
      and to <= end <= label.size
      and label[to..end] == @level.style.bare_label_of(slot.number) + "."
  }
}
