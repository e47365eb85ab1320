// What guessing and recovery share, as they match the styles on offer to existing labels: the
// punctuation that they try round each style, and how they tell which numbers are likeliest.

part of counters

// The text before and after a label, in the order that settles ties.
const punctuation: List<(Text, Text)> = [
  ("", ""),
  ("", "."),
  ("", ")"),
  ("", ":"),
  ("(", ")"),
  ("[", "]"),
]

// Returns the style with a list's punctuation outside its own wrapping.
inline fn Style.punctuated(self, marks: (Text, Text)) -> Style {
  claim result.is_punctuated(self, marks)

  @wrapped(marks.0 + @prefix, @suffix + marks.1)
}

// Of two ways to number the same labels, the one for which this is lower is the likelier.
fn farthest_from_zero(numbers: [Int]) -> u64 {
  claim every number in numbers { number.abs() <= result }
  claim numbers.is_empty() or any number in numbers { number.abs() == result }

  var farthest: u64 = 0
  for done, number in numbers {
    invariant if done == 0 {
      farthest == 0
    } else {
      any i in 0..done { numbers[i].abs() == farthest }
    }

    farthest = max(farthest, magnitude(number))
  }

  farthest
}

// The claims are written in terms of these definitions, which are never compiled.

// Whether this is one of the styles, as it is or with a list's punctuation around it.
pub spec fn Style.is_offered(self, styles: [Style]) -> Bool {
  any plain in styles {
    any marks in punctuation { @is_punctuated(plain, marks) }
  }
}

spec fn Style.is_punctuated(self, plain: Style, marks: (Text, Text)) -> Bool {
  @name == plain.name
    and @own == plain.own
    and @fallbacks == plain.fallbacks
    and @prefix == marks.0 + plain.prefix
    and @suffix == plain.suffix + marks.1
}
