// Numbers a list that may have items missing. Each label can then be any of its readings.

part of counters

fn Style.guesses_with_gaps(self, labels: [Str]) -> List<Guess> fails ReadError {
  require labels.size > 0
  claim if succeeds { @are_own_guesses(result, labels, :with_gaps) }
  claim if succeeds {
    every possible: Guess {
      if possible.style == self and possible.reproduces(labels, :with_gaps) {
        possible.is_covered(result, labels, :with_gaps)
      }
    }
  }

  claim if fails { fails :too_many_splits and @has_shared_spelling() }

  choices = @choices(labels) else return []
  own_choices = @own_choices(choices)

  var guesses = List<Guess>()
  for done, start in choices[0] {
    invariant every possible: Guess {
      every i in 0..done {
        if possible.style == self
            and possible.reproduces(labels, :with_gaps)
            and possible.numbers[0] == choices[0][i] {
          possible.is_covered(guesses, labels, :with_gaps)
        }
      }
    }

    var numbers = lowest_rise(start, choices) else continue
    prove Guess { style: self, numbers }.reproduces(labels, :with_gaps)
    if not @can_express_any(numbers) {
      numbers = raise_last(numbers, choices, own_choices) else continue
    }

    guesses.push(Guess { style: self, numbers })
  }

  guesses
}

// Returns each label's readings, so that it's only searched once however many numberings are tried.
// Returns none as soon as the list can't be rising.
fn Style.choices(self, labels: [Str]) -> List<List<Int>>? fails ReadError {
  claim if succeeds and result is some(choices) {
    choices.size == labels.size and every i, label in labels { @are_readings(choices[i], label) }
  }

  claim if succeeds and result is none {
    every possible: Guess {
      not (possible.style == self and possible.reproduces(labels, :with_gaps))
    }
  }

  claim if fails { fails :too_many_splits and @has_shared_spelling() }

  var choices = List<List<Int>>(), lowest = 0
  for done, label in labels {
    invariant every possible: Guess {
      if done > 0 and possible.style == self and possible.reproduces(labels, :with_gaps) {
        lowest <= possible.numbers[done - 1]
      }
    }

    readings = @readings(label)
    lowest = if done == 0 { try readings.first() } else { try lowest_above(lowest, readings) }
    choices.push(readings)
  }

  choices
}

// Returns the choices that the style expresses itself. It leaves out those that are too high for
// the later items, as trying each of them could take a pass over the whole list.
fn Style.own_choices(self, choices: [List<Int>]) -> List<List<Int>> {
  proved require every each in choices { is_rising(each) }
  claim result.size == choices.size
  claim every i, own in result {
    is_rising(own) and every number in own { choices[i].has(number) and @own.expresses(number) }
  }

  claim every numbers: List<Int> {
    if rises_through(numbers, choices) {
      every i, number in numbers {
        if @own.expresses(number) { result[i].has(number) }
      }
    }
  }

  var own = List.filled(choices.size, List<Int>()), too_high = i128(Int.max_value()) + 1
  for at, readings in reverse choices {
    invariant own.size == choices.size and every i, each in own {
      is_rising(each) and every number in each { choices[i].has(number) and @own.expresses(number) }
    }

    invariant every numbers: List<Int> {
      if rises_through(numbers, choices) {
        (at == 0 or numbers[at - 1] < too_high) and every i in at..choices.size {
          if @own.expresses(numbers[i]) { own[i].has(numbers[i]) }
        }
      }
    }

    usable = readings.filter(number => number < too_high)
    own[at] = usable.filter(number => @can_express(number))
    too_high = usable.last() else break
  }

  own
}

// Changes as late an item as possible to one of its wanted numbers, and raises later items to
// match.
fn raise_last(lowest: [Int], choices: [List<Int>], wanted: [List<Int>]) -> List<Int>? {
  proved require rises_through(lowest, choices), wanted.size == choices.size
  proved require every i, each in choices {
    is_rising(each) and is_rising(wanted[i]) and every number in wanted[i] { each.has(number) }
  }

  claim if result is some(numbers) {
    rises_through(numbers, choices)
      and numbers.first() == lowest.first()
      and any i, number in numbers { wanted[i].has(number) }
  }

  claim every others: List<Int> {
    if result is none and rises_through(others, choices) and is_no_higher(lowest, others) {
      every i in 1..others.size { not wanted[i].has(others[i]) }
    }
  }

  for at in reverse 1..lowest.size {
    invariant every others: List<Int> {
      if rises_through(others, choices) and is_no_higher(lowest, others) {
        every i in at..others.size { not wanted[i].has(others[i]) }
      }
    }

    // Any numbering's tail is a numbering of the later items, which is what lowest_rise looks for.
    prove every others: List<Int> {
      if rises_through(others, choices) { rises_through(others[at..], choices[at..]) }
    }

    raised = lowest_above(lowest[at - 1], wanted[at]) else continue
    rest = lowest_rise(raised, choices[at..]) else continue
    return lowest[..at] + rest
  }

  none
}

// Returns start, and then the lowest of each later item's choices that's above the item before it.
// That leaves the most room for the items that follow.
fn lowest_rise(start: Int, choices: [List<Int>]) -> List<Int>? {
  proved require choices.size > 0, choices[0].has(start)
  proved require every each in choices { is_rising(each) }
  claim if result is some(numbers) { rises_through(numbers, choices) and numbers[0] == start }
  claim every others: List<Int> {
    if rises_through(others, choices) and others[0] >= start {
      result is some(numbers) and every i, number in numbers { number <= others[i] }
    }
  }

  var numbers: List<Int> = [start]
  for at in 1..choices.size {
    invariant every others: List<Int> {
      if rises_through(others, choices) and others[0] >= start {
        every i in 0..at { numbers[i] <= others[i] }
      }
    }

    numbers.push(try lowest_above(numbers[at - 1], choices[at]))
  }

  numbers
}

fn lowest_above(last: Int, choices: [Int]) -> Int? {
  proved require is_rising(choices)
  claim if result is some(next) { next > last and choices.has(next) }
  claim every choice in choices {
    if choice > last { result is some(next) and next <= choice }
  }

  choices.get(choices.partition_point(choice => choice <= last))
}

// The claims are written in terms of these definitions, which are never compiled.

spec fn Style.are_readings(self, numbers: [Int], label: Str) -> Bool {
  is_rising(numbers) and every number: Int { numbers.has(number) == (@label_of(number) == label) }
}

// Whether the numbers rise, and each is one of its item's choices.
spec fn rises_through(numbers: [Int], choices: [List<Int>]) -> Bool {
  numbers.size == choices.size
    and (every i, number in numbers { choices[i].has(number) })
    and every i in 1..numbers.size { numbers[i - 1] < numbers[i] }
}
