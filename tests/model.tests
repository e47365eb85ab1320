// Compares generated styles with the plain model.

import ./plain {
  Draft, Small, declare_chain, labels_of, model_of, plain_expresses, plain_write, pool,
}

fn check_chain(drafts: [Draft], picks: [Small]) {
  chain = drafts.map(model_of)
  style = declare_chain("s", chain)
  for number in -45..=45 {
    expect style.write(number) == plain_write(chain, number)
    expect style.can_express(number) == plain_expresses(chain[0], number)
  }

  // Every label is read, and so are some texts that are probably not labels.
  labels = labels_of(chain)
  var texts = labels.near.keys()
  for size in 0..=picks.size { texts.push(picks[..size].map(pick => pool[pick]).join("")) }
  for text in texts {
    numbers = labels.readings(text)
    expect style.readings(text) == numbers

    inside = numbers.filter(number => chain[0].range.from <= number <= chain[0].range.to)
    meant = if inside.is_empty() { numbers } else { inside }
    match meant {
      [] => expect style.read(text) fails :not_a_label
      [number] => expect style.read(text) == number
      else => expect style.read(text) fails :ambiguous(listed) and listed == meant
    }
  }
}

test "a style writes and reads as the model does" (draft: Draft, picks: [Small; 5]) {
  check_chain([draft], picks)
}

test "so does a chain of fallbacks" (drafts: [Draft; 3], picks: [Small; 5]) {
  check_chain(drafts, picks)
}
