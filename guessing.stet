// Works out which styles an existing list could be in.

part of counters

// A style that fits a list, and the number of each of its items.
pub data Guess { style: Style, numbers: List<Int> }

// Whether each item's number is one more than the last, or may be any amount more.
pub type Numbering = consecutive | with_gaps

pub const common_styles: List<Style> = [
  decimal,
  lower_roman,
  upper_roman,
  lower_alpha,
  upper_alpha,
  lower_repeated,
  upper_repeated,
  lower_greek,
  footnotes,
]

const punctuation: List<(Text, Text)> = [
  ("", ""),
  ("", "."),
  ("", ")"),
  ("", ":"),
  ("(", ")"),
  ("[", "]"),
]

// Returns the styles that reproduce every label, each as it is or wrapped in the list's
// punctuation.
//
// The likeliest is first, which is the one that gives the list the smallest numbers. So a lone "i"
// is the first numeral before it's the ninth letter, and a lone "c" is the third letter before it's
// a hundred. Ties keep the order of `styles`. It can only fail with :too_many_splits.
pub fn guess(
  labels: [Str],
  styles: [Style] = common_styles,
  numbering: Numbering = :consecutive,
) -> List<Guess> fails ReadError {
  claim if succeeds {
    every found in result { found.reproduces(labels, numbering) }
  }

  claim if fails { fails :too_many_splits }

  first = labels.first() else return []

  var guesses = List<Guess>()
  for plain in styles {
    for (before, after) in punctuation {
      if first.bytes.starts_with(before) and first.bytes.ends_with(after) {
        style = plain.wrapped(before + plain.prefix, plain.suffix + after)
        guesses.append(style.fits(labels, numbering))
      }
    }
  }

  guesses.sort_by(found => farthest_from_zero(found.numbers))
  guesses
}

fn farthest_from_zero(numbers: [Int]) -> u64 {
  var farthest: u64 = 0
  for number in numbers { farthest = max(farthest, magnitude(number)) }
  farthest
}

// There's more than one fit only if the first label is ambiguous.
fn Style.fits(self, labels: [Str], numbering: Numbering) -> List<Guess> fails ReadError {
  require labels.size > 0
  claim if succeeds {
    every found in result { found.reproduces(labels, numbering) }
  }

  claim if fails { fails :too_many_splits }

  var guesses = List<Guess>()
  for start in @readings(labels[0]) {
    numbers = @count_from(start, labels[1..], numbering) else continue

    // Without this, a list that starts at 4000 would count as Roman because of the fallback.
    if numbers.any(number => @can_express(number)) { guesses.push(Guess { style: self, numbers }) }
  }

  guesses
}

// Returns start and then the numbers of the labels that follow it, or none if one doesn't fit.
fn Style.count_from(self, start: Int, following: [Str], numbering: Numbering) -> List<Int>?
    fails ReadError {
  claim if succeeds and result is some(numbers) {
    numbers.size == following.size + 1 and numbers[0] == start and every i, label in following {
      @label_of(numbers[i + 1]) == label and numbering.allows(numbers[i], numbers[i + 1])
    }
  }

  claim if fails { fails :too_many_splits }

  var numbers: List<Int> = [start], last = start
  for done, label in following {
    invariant numbers.size == done + 1 and numbers[0] == start and numbers[done] == last

    last = try @number_after(last, label, numbering)
    numbers.push(last)
  }

  numbers
}

fn Style.number_after(self, last: Int, label: Str, numbering: Numbering) -> Int? fails ReadError {
  match numbering {
    :consecutive => {
      next = try last.checked_add(1)
      if @write(next) == label { next } else { none }
    }
    // The lowest reading leaves the most room for the labels that follow.
    :with_gaps => try @readings(label).first_where(number => number > last)
  }
}

// The claims are written in terms of these definitions, which are never compiled.

pub spec fn Guess.reproduces(self, labels: [Str], numbering: Numbering) -> Bool {
  @numbers.size == labels.size
    and (every i, label in labels { @style.label_of(@numbers[i]) == label })
    and every i in 1..@numbers.size { numbering.allows(@numbers[i - 1], @numbers[i]) }
}

spec fn Numbering.allows(self, last: Int, next: Int) -> Bool {
  match self {
    :consecutive => next == last + 1
    :with_gaps => next > last
  }
}
