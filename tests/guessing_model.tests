// Compares `guess` with a plain model, which tries every way of numbering a list.

import counters { Numbering, Range, guess }
import ./plain {
  Bound, Draft, Model, Small, declare_chain, labels_of, model_of, plain_expresses, plain_write,
}
import ../test/support/samples { punctuation }

// Some of these are also punctuation or symbols.
const wrappings: List<(Text, Text)> = [
  ("", ""),
  ("", ""),
  ("§", ""),
  ("", "th"),
  ("<", ">"),
  ("(", ")"),
  ("", "."),
  ("a", "1"),
]

data Offered { name: Text, chain: List<Model>, prefix: Text, suffix: Text }
data Fit { name: Text, prefix: Text, suffix: Text, numbers: List<Int> }

// Every way to take a number from each of the choices, starting with the lowest numbers.
fn numberings(choices: [List<Int>], numbering: Numbering) -> List<List<Int>> {
  [firsts, ..] = choices else return [[]]
  tails = numberings(choices[1..], numbering)

  var all = List<List<Int>>()
  for first in firsts {
    for tail in tails {
      next = tail.first() else first + 1
      if next == first + 1 or (next > first and numbering is :with_gaps) {
        all.push([first] + tail)
      }
    }
  }

  all
}

fn plain_guess(labels: [Text], offers: [Offered], numbering: Numbering) -> List<Fit> {
  var fits = List<Fit>()
  for offer in offers {
    written = labels_of(offer.chain)
    for (before, after) in punctuation {
      prefix = before + offer.prefix
      suffix = offer.suffix + after
      choices = labels.map(label => {
        written.readings(label.strip_prefix(prefix)?.strip_suffix(suffix) else "not a counter")
      })

      var lowest = numberings(choices, numbering).filter(numbers => {
        numbers.any(number => plain_expresses(offer.chain[0], number))
      })

      lowest.dedup_by(numbers => numbers[0])
      for numbers in lowest { fits.push(Fit { name: offer.name, prefix, suffix, numbers }) }
    }
  }

  fits.sorted_by(fit => fit.numbers.map(number => number.abs()).max() else 0)
}

fn check_guess(labels: [Text], offers: [Offered], numbering: Numbering) {
  styles =
    offers.map(offer => declare_chain(offer.name, offer.chain).wrapped(offer.prefix, offer.suffix))
  fits = guess(labels, styles, numbering).map(found => {
    Fit {
      name: found.style.name,
      prefix: found.style.prefix,
      suffix: found.style.suffix,
      numbers: found.numbers,
    }
  })

  expect fits == plain_guess(labels, offers, numbering)
}

// The same symbols in each kind of system, so that several styles often fit one list.
fn offers_of(draft: Draft, fallback: Draft?, wrapping: Small) -> List<Offered> {
  (prefix, suffix) = wrappings[wrapping]
  plain.Kind.all.map(kind => {
    var chain: List<Model> = [model_of(Draft { ..draft, kind })]
    if fallback is some(next) { chain.push(model_of(next)) }
    Offered { name: kind.name, chain, prefix, suffix }
  })
}

type Steps = List<Small> where it.size <= 3

test "guess finds and ranks what the model does" (
  draft: Draft,
  fallback: Draft?,
  wrapping: Small,
  marks: Small,
  start: Bound,
  steps: Steps,
) {
  offers = offers_of(draft, fallback, wrapping)
  (before, after) = punctuation.get(marks) else ("", ";")

  // A list may also start at either end of the range, where the fallback takes over.
  range = offers[0].chain[0].range
  for first in [start, range.from - 1, range.to - 1] {
    writer = offers[Int(draft.kind)]
    var consecutive: List<Int> = [first], rising: List<Int> = [first]
    for i, step in steps {
      consecutive.push(consecutive[i] + 1)
      rising.push(rising[i] + step)
    }

    for numbers in [consecutive, rising] {
      labels = numbers.map(number => {
        before + writer.prefix + plain_write(writer.chain, number) + writer.suffix + after
      })

      for numbering in Numbering.all { check_guess(labels, offers, numbering) }
    }
  }
}

// These two styles share most of their labels, and give them different numbers.
test "so it does for every short list whose labels could be a style's or its fallback's" {
  (from, to) = each((4, 7), (5, 12), (7, 30))
  fallback = Model {
    kind: :alphabetic,
    symbols: ["a", "b", "ab"],
    weights: [],
    range: Range { from: 1, to: 20 },
    sign: "-",
    max_symbols: 9,
  }

  own = Model { ..fallback, symbols: ["b", "a"], range: Range { from, to } }
  offers = [Offered { name: "s", chain: [own, fallback], prefix: "", suffix: "" }]
  texts =
    labels_of(offers[0].chain).near.keys().filter(text => text.size <= 3 and text.to_int() is none)
  for first in ["0", "a"] {
    for second in texts {
      for third in texts { check_guess([first, second, third], offers, :with_gaps) }
    }
  }
}
