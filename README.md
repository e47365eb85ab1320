# counters
A Stet package that writes and reads the counters of lists, such as iv, AA, ††† and 2.b.iii. You can declare your own styles, and ask which styles fit an existing list.

Add it with `stet add PATH/TO/THIS/FOLDER docs/counters`. demo/main.stet is a longer tour.

```stet
import docs/counters { Outline, Range, Style, decimal, guess, lower_alpha, lower_roman }

fn main() {
  Console.print(lower_roman.write(14))  // xiv
  Console.print("{lower_roman.read("xiv")}")  // 14, but "xiiii" fails with :not_a_label

  marks = Style(
    "marks",
    :symbolic(["*", "†", "‡"]),
    range: Range { from: 1, to: 9 },
    fallback: lower_roman,
  )

  Console.print("{marks.write(8)} {marks.write(10)} {marks.write(0)}")  // ††† x 0

  outline = Outline([decimal, lower_alpha, lower_roman])
  Console.print(outline.write([2, 2, 3]))  // 2.b.iii
  Console.print(outline.label_items([0, 1, 1, 0]).join(" "))  // 1 1.a 1.b 2

  if guess(["(h)", "(i)"]).first() is some(best) {
    Console.print("{best.style.name} {best.numbers} {best.style.write(10)}")  // lower-alpha [8, 9] (j)
  }
}
```

## Styles
These are ready to use: `decimal`, `lower_roman` and `upper_roman` (1 to 3999), `lower_alpha` and `upper_alpha` (z, aa, ab), `lower_repeated` and `upper_repeated` (z, aa, bb), `lower_greek` and `footnotes` (\*, †, ‡, §, ‖, ¶).

`Style(name, system)` declares another, or fails with a `StyleError`. The systems count as those of CSS do. A symbol is any text that isn't empty, and no symbol may be listed twice.

| System | Counts from 1 as | Range, unless you give one |
|-|-|-|
| `:positional(["0", "1"])` | 1, 10, 11, 100 | every Int |
| `:alphabetic(["a", "b"])` | a, b, aa, ab | 1 and up |
| `:additive([(3, "T"), (1, "I")])` | I, II, T, TI | 0 and up |
| `:symbolic(["*", "†"])` | \*, †, \*\*, †† | 1 and up |

| Option | Default | What it sets |
|-|-|-|
| `range` | see above | The numbers that the style applies to, including both ends. |
| `fallback` | decimal | The style that writes whatever this one can't. It may have a fallback too. |
| `negative` | `"-"` | The sign before a negative number that's in the range. |
| `max_symbols` | 1,000 | A number that takes more symbols than this goes to the fallback. |
| `max_splits` | 100,000 | How long reading may search a label whose symbols overlap, as "a" and "aa" do. If that gives up, `read` tries each number of a range that spans no more than this. |

| Call | What it does |
|-|-|
| `style.write(n)` | Returns the label of any Int. |
| `style.can_express(n)` | Says whether that label is the style's own, and not its fallback's. |
| `style.read(label)` | Returns the number that's written exactly so. It fails with `:not_a_label`, `:ambiguous(numbers)` or `:too_many_splits`. |
| `style.readings(label)` | Returns every number that's written exactly so. |
| `style.is_reversible_over(range)` | Tries whether each of those numbers reads back as itself. |
| `style.wrapped("(", ")")` | Returns the style with that text around its labels, in place of any that it had. |

A style is *reversible* if no two numbers of its range share a label. An alphabet with c, h and ch isn't, once it counts far enough to put c before h. If a fallback's label is also that of a number in the range, `read` returns the one in the range.

## Multilevel labels
`Outline(styles, separator = ".")` has a style for each level, and uses the last for any deeper one. With wrapped styles and an empty separator, it writes 1(a)(iv). `write(numbers)` builds a label, `read(label)` takes it apart, and `label_items(depths)` numbers a whole document.

Reading needs each counter to be followed by a character that can't be part of it. An outline that writes "1a" has none, so `read` fails with `:levels_run_together`.

## Layouts
`Layout(levels, start = 1)` suits a document whose levels each have their own form, as in 1. 1.1 (a) (i). It needs one level or more, and uses the last for any deeper one. The outermost counts from `start`.

A `Level { style, shows }` shows its own `:counter`, which is the default, or its `:path`. A path is every counter from the outermost down, each in its own level's style without wrapping, joined by dots. Either way, only the item's own level's wrapping goes round the label.

`layout.label_items(depths)` numbers a document as an outline does. It fails with `:count_too_large(index)` if an item would count past the largest Int.

## Guessing
`guess(labels, styles = common_styles, numbering = :consecutive)` returns each style that fits, with the items' numbers. Pass `numbering: :with_gaps` if items may be missing. It recognizes the punctuation in `1.`, `1)`, `1:`, `(1)` and `[1]`.

The guess with the smallest numbers is first, going by the one that's farthest from zero. So "i" is a letter after "h", a numeral before "ii", and by itself a numeral first and a letter second.

## What's proved
These hold for every style, number and label. Only symbols that can run together in two ways, in a style or one of its fallbacks, can make a read or a guess give up with `:too_many_splits`.

**Declaring and writing**
- A declaration is accepted exactly when it's valid, and the style has the symbols, weights, range, sign and limits that were declared.
- A number is written by the first style in the chain of fallbacks that can express it, or else in decimal, and its counter is never empty.
- `can_express` allocates no memory, however long the label would be.

**Reading**
- A label is only read as a number that's written exactly so, and it's only called `:not_a_label` if there's no such number. `readings` returns all of them.
- A label that two numbers in the range share is never read as one of them.
- A number in the range never reads back as a different one. In a reversible style it reads back as itself, unless the search gives up.
- Giving up can't stop that if the range spans no more than `max_splits`. Nor can it if the style isn't additive, its own symbols can't run together, and it writes all of its range but zero without a fallback.
- `is_reversible_over` says yes only if each number's label means that number. It says no only if one doesn't, or if symbols can run together.

**Multilevel labels**
- A label is only read as numbers that are written exactly so, and it's only called `:not_a_label` if there are none.
- It's never cut in the wrong place: if it's read, it has as many levels as it was written with, and each comes back as it would alone.
- `:levels_run_together` is only given for a level whose counter is followed by nothing, or by a character that could be in a counter. That's a decimal digit, or a character that the level's style or a fallback has in a symbol, or after the start of its sign. A label with such a level is never read.
- If there's no such level, and each number is in the range of a reversible style, the label reads back, unless the search gives up.

**Guessing**
- Each guess is one of the styles that you offered, with any punctuation outside its own wrapping. It reproduces every label, with numbers that are consecutive or rising, as you asked, and the style itself expresses at least one of them.
- Any list that an offered style wrote is found, with the same first number, unless the fallback wrote all of it.
- A consecutive one is found with all of its own numbers. With gaps, the later numbers are no higher than they were, if the style itself wrote the first.
- The guesses are in order of how far their numbers get from zero.

No index or sum in the package is out of range, apart from a count of a document's items that passes the largest Int. That one is checked at run time. Reading gets its strictness by writing each candidate number again, so that's checked on every call as well.

## What's only tested
- That the four systems count as those of CSS do. The step that picks each symbol is proved, but whole labels are only compared with a plain model that was written here, and the Roman numerals with a table.
- The ready-made styles: each of their symbols, and that they're reversible.
- The defaults of the options, which `StyleError` an invalid declaration gets, and the wording of each failure.
- The exact step at which reading gives up.
- How long calls take: that a high `max_symbols` doesn't make one build a huge label that it neither takes nor returns, and that `guess` doesn't search a label again for each reading of another.
- Which punctuation `guess` recognizes, the order of guesses that tie, which later numbers it picks for a list with gaps that starts in the fallback, and that it gives only one guess for each style, punctuation and first number. Generated lists are compared with a model that tries every numbering.
- Which level's failure a multilevel label gets if several would fail, and the numbers that its `:ambiguous` lists.
- That `label_items` counts correctly.
