// Works out which styles an existing list could be in.

part of counters

// A style that fits a list, and the number of each of its items.
pub data Guess { style: Style, numbers: List<Int> }

// Whether each item's number is one more than the last, or may be any amount more.
pub type Numbering = consecutive | with_gaps

// Returns the styles that reproduce every label, each as it is or wrapped in the list's
// punctuation.
//
// The likeliest is first, which is the one that gives the list the smallest numbers. So a lone "i"
// is the first numeral before it's the ninth letter, and a lone "c" is the third letter before it's
// a hundred. Ties keep the order of `styles`. It can only fail with :too_many_splits.
pub fn guess(
  labels: [Str],
  styles: [Style] = common_styles,
  numbering: Numbering = :consecutive,
) -> List<Guess> fails ReadError {
  claim if succeeds {
    every found in result { found.reproduces(labels, numbering) }
  }

  // Each guess is one of the styles, and isn't there for its fallback's labels alone.
  claim if succeeds {
    every found in result {
      found.style.is_offered(styles) and not found.is_all_fallback()
    }
  }

  // No way of numbering the list in one of the styles is missed.
  claim if succeeds {
    every possible: Guess {
      if possible.style.is_offered(styles) and possible.reproduces(labels, numbering) {
        possible.is_covered(result, labels, numbering)
      }
    }
  }

  // No guess has a number that's farther from zero than all of a later guess's.
  claim if succeeds {
    every j in 0..result.size {
      every i in 0..j { is_no_farther(result[i].numbers, result[j].numbers) }
    }
  }

  claim if fails {
    fails :too_many_splits and any style in styles { style.has_shared_spelling() }
  }

  first = labels.first() else return []

  var guesses = List<Guess>()
  for done, plain in styles {
    for tried, marks in punctuation {
      invariant every found in guesses {
        found.reproduces(labels, numbering)
          and found.style.is_offered(styles)
          and not found.is_all_fallback()
      }

      invariant every possible: Guess {
        every i in 0..styles.size {
          every k in 0..punctuation.size {
            if (i < done or (i == done and k < tried))
                and possible.style.is_punctuated(styles[i], punctuation[k])
                and possible.reproduces(labels, numbering) {
              possible.is_covered(guesses, labels, numbering)
            }
          }
        }
      }

      if first.bytes.starts_with(marks.0) and first.bytes.ends_with(marks.1) {
        guesses.append(plain.punctuated(marks).guesses_for(labels, numbering))
      }
    }
  }

  guesses.sort_by(found => farthest_from_zero(found.numbers))
  guesses
}

// There's more than one guess only if the first label is ambiguous.
fn Style.guesses_for(self, labels: [Str], numbering: Numbering) -> List<Guess> fails ReadError {
  require labels.size > 0
  claim if succeeds { @are_own_guesses(result, labels, numbering) }
  claim if succeeds {
    every possible: Guess {
      if possible.style == self and possible.reproduces(labels, numbering) {
        possible.is_covered(result, labels, numbering)
      }
    }
  }

  claim if fails { fails :too_many_splits and @has_shared_spelling() }

  match numbering {
    :consecutive => @consecutive_guesses(labels)
    :with_gaps => @guesses_with_gaps(labels)
  }
}

// Without this, a list that starts at 4000 would count as Roman because of the fallback.
fn Style.can_express_any(self, numbers: [Int]) -> Bool {
  claim result == any number in numbers { @own.expresses(number) }

  numbers.any(number => @can_express(number))
}

fn Style.consecutive_guesses(self, labels: [Str]) -> List<Guess> fails ReadError {
  require labels.size > 0
  claim if succeeds { @are_own_guesses(result, labels, :consecutive) }
  claim if succeeds {
    every possible: Guess {
      if possible.style == self and possible.reproduces(labels, :consecutive) {
        result.has(possible) or possible.is_all_fallback()
      }
    }
  }

  claim if fails { fails :too_many_splits and @has_shared_spelling() }

  var guesses = List<Guess>()
  starts = @readings(labels[0])
  for done, start in starts {
    invariant every possible: Guess {
      every i in 0..done {
        if possible.style == self
            and possible.reproduces(labels, :consecutive)
            and possible.numbers[0] == starts[i] {
          guesses.has(possible) or possible.is_all_fallback()
        }
      }
    }

    numbers = @count_from(start, labels[1..]) else continue
    if @can_express_any(numbers) { guesses.push(Guess { style: self, numbers }) }
  }

  guesses
}

// Returns start and then the numbers of the labels that follow it, or none if one doesn't fit.
fn Style.count_from(self, start: Int, following: [Str]) -> List<Int>? {
  claim every numbers: List<Int> {
    if @counts_as(numbers, start, following) { result == numbers }
  }

  claim if result is some(numbers) { @counts_as(numbers, start, following) }

  var numbers: List<Int> = [start], last = start
  for done, label in following {
    invariant numbers.size == done + 1 and numbers[0] == start and numbers[done] == last
    invariant every others: List<Int> {
      if @counts_as(others, start, following) {
        every i in 0..done + 1 { numbers[i] == others[i] }
      }
    }

    last = try last.checked_add(1)
    if not @is_written_as(last, label) { return none }
    numbers.push(last)
  }

  numbers
}

// The claims are written in terms of these definitions, which are never compiled.

pub spec fn Guess.reproduces(self, labels: [Str], numbering: Numbering) -> Bool {
  @numbers.size == labels.size
    and (every i, label in labels { @style.label_of(@numbers[i]) == label })
    and every i in 1..@numbers.size { numbering.allows(@numbers[i - 1], @numbers[i]) }
}

pub spec fn Guess.is_all_fallback(self) -> Bool {
  every number in @numbers { not @style.own.expresses(number) }
}

// Whether a guess has this one's style and first number, unless the fallback wrote all of this one.
// Its later numbers are no higher, unless the fallback would write all of the lowest ones.
pub spec fn Guess.is_covered(self, guesses: [Guess], labels: [Str], numbering: Numbering) -> Bool {
  (@is_all_fallback() or any found in guesses {
    found.style == @style and found.numbers.first() == @numbers.first()
  })
    and any lowest: Guess {
      lowest.style == @style
        and lowest.reproduces(labels, numbering)
        and is_no_higher(lowest.numbers, @numbers)
        and (guesses.has(lowest) or lowest.is_all_fallback())
    }
}

// Whether two lists start alike, and the first is never above the second.
pub spec fn is_no_higher(numbers: [Int], others: [Int]) -> Bool {
  numbers.size == others.size
    and numbers.first() == others.first()
    and every i, number in numbers { number <= others[i] }
}

pub spec fn is_no_farther(numbers: [Int], others: [Int]) -> Bool {
  every number in numbers {
    any other in others { number.abs() <= other.abs() }
  }
}

// Whether each guess is in this style, and isn't there for its fallback's labels alone.
spec fn Style.are_own_guesses(self, guesses: [Guess], labels: [Str], numbering: Numbering) -> Bool {
  every found in guesses {
    found.reproduces(labels, numbering) and found.style == self and not found.is_all_fallback()
  }
}

spec fn Style.counts_as(self, numbers: [Int], start: Int, following: [Str]) -> Bool {
  numbers.size == following.size + 1 and numbers[0] == start and every i, label in following {
    @label_of(numbers[i + 1]) == label and numbers[i + 1] == numbers[i] + 1
  }
}

spec fn Numbering.allows(self, last: Int, next: Int) -> Bool {
  match self {
    :consecutive => next == last + 1
    :with_gaps => next > last
  }
}
