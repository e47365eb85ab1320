# counters
A Stet package that writes and reads the counters of lists, such as iv, AA, ††† and 2.b.iii. You can declare your own styles, ask which styles fit an existing list, and recover a nested document from its labels.

Add it with `stet add PATH/TO/THIS/FOLDER docs/counters`. demo/main.stet is a longer tour.

```stet
import docs/counters { Outline, Range, Style, decimal, guess, lower_alpha, lower_roman }

fn main() {
  Console.print(lower_roman.write(14))  // xiv
  Console.print("{lower_roman.read("xiv")}")  // 14, but "xiiii" fails with :not_a_label

  marks = Style(
    "marks",
    :symbolic(["*", "†", "‡"]),
    range: Range { from: 1, to: 9 },
    fallback: lower_roman,
  )

  Console.print("{marks.write(8)} {marks.write(10)} {marks.write(0)}")  // ††† x 0

  outline = Outline([decimal, lower_alpha, lower_roman])
  Console.print(outline.write([2, 2, 3]))  // 2.b.iii
  Console.print(outline.label_items([0, 1, 1, 0]).join(" "))  // 1 1.a 1.b 2

  if guess(["(h)", "(i)"]).first() is some(best) {
    Console.print("{best.style.name} {best.numbers} {best.style.write(10)}")  // lower-alpha [8, 9] (j)
  }
}
```

## Styles
These are ready to use: `decimal`, `lower_roman` and `upper_roman` (1 to 3999), `lower_alpha` and `upper_alpha` (z, aa, ab), `lower_repeated` and `upper_repeated` (z, aa, bb), `lower_greek` and `footnotes` (\*, †, ‡, §, ‖, ¶).

`Style(name, system)` declares another, or fails with a `StyleError`. The systems count as those of CSS do. A symbol is any text that isn't empty, and no symbol may be listed twice.

| System | Counts from 1 as | Range, unless you give one |
|-|-|-|
| `:positional(["0", "1"])` | 1, 10, 11, 100 | every Int |
| `:alphabetic(["a", "b"])` | a, b, aa, ab | 1 and up |
| `:additive([(3, "T"), (1, "I")])` | I, II, T, TI | 0 and up |
| `:symbolic(["*", "†"])` | \*, †, \*\*, †† | 1 and up |

| Option | Default | What it sets |
|-|-|-|
| `range` | see above | The numbers that the style applies to, including both ends. |
| `fallback` | decimal | The style that writes whatever this one can't. It may have a fallback too. |
| `negative` | `"-"` | The sign before a negative number that's in the range. |
| `max_symbols` | 1,000 | A number that takes more symbols than this goes to the fallback. |
| `max_splits` | 100,000 | How long reading may search a label whose symbols overlap, as "a" and "aa" do. If that gives up, `read` tries each number of a range that spans no more than this. |

| Call | What it does |
|-|-|
| `style.write(n)` | Returns the label of any Int. |
| `style.can_express(n)` | Says whether that label is the style's own, and not its fallback's. |
| `style.read(label)` | Returns the number that's written exactly so. It fails with `:not_a_label`, `:ambiguous(numbers)` or `:too_many_splits`. |
| `style.readings(label)` | Returns every number that's written exactly so. |
| `style.is_reversible_over(range)` | Tries whether each of those numbers reads back as itself. It writes and reads every label, and costs that much. |
| `style.wrapped("(", ")")` | Returns the style with that text around its labels, in place of any that it had. |
| `style.padded(3, "0")` | Returns the style with its counters filled out to that width, in place of any padding that it had. |
| `style.padding()` | Returns its own `Padding { width, fill }`, or none if it was never padded. |

A style is *reversible* if no two numbers of its range share a label. An alphabet with c, h and ch isn't, once it counts far enough to put c before h. If a fallback's label is also that of a number in the range, `read` returns the one in the range.

A high `max_symbols` doesn't make a call build a huge label that it neither takes nor returns, except for `is_reversible_over`. Checking just the number 500,000,000 in a one-mark tally with no symbol limit takes over ten seconds and 8 GB, so keep its range to numbers whose labels you could afford to write.

## Padding
`style.padded(width, fill)` puts the fill in front of a counter until it's `width` characters long, and never cuts a longer one. A character is a Unicode code point. It fails with a `StyleError` unless the width is from 1 to 1,000 and the fill is one character.

```stet
import docs/counters { Outline, common_styles, decimal, recover }

fn main() {
  two_digit = decimal.padded(2, "0")
  Console.print(Outline([decimal, two_digit]).write([1, 1]))  // 1.01
  Console.print(decimal.padded(4, "0").wrapped("[", "]").write(1))  // [0001]

  // The default styles have no padding, so offer the padded one too.
  found = recover(["1.", "1.01", "1.02", "(a)", "2.", "2.01"], common_styles + [two_digit])
  Console.print("{found.depths()}")  // [0, 1, 1, 2, 0, 1]
  Console.print(found.layout.label_items([0, 1, 1, 1]).join(" "))  // 1. 1.01 1.02 1.03
}
```

- A negative sign counts toward the width and stays in front, as in -07. Wrapping doesn't count, and goes round the padded counter, whichever you give first.
- The style keeps its name, and expresses the same numbers. One that goes to the fallback has the fallback's own padding, if it has any, so padded Roman numerals still write 0 as "0".
- Two guesses can have the same name and wrapping, and differ only in `style.padding()`, so save that too. It's the last padding that the style was given, even a width of 1, and never its fallback's.
- Reading is as strict as ever, so `two_digit` refuses "7" and "007".
- A fill that's also a symbol or the sign can give two numbers one label. Letters padded to 2 with "a" write both 2 and 28 as "ab", which `read` calls `:ambiguous`. Reading searches from each place where the fill could end, and `max_splits` applies to each of those searches.

## Multilevel labels
`Outline(styles, separator = ".")` has a style for each level, and uses the last for any deeper one. With wrapped styles and an empty separator, it writes 1(a)(iv). `write(numbers)` builds a label, `read(label)` takes it apart, and `label_items(depths)` numbers a whole document.

Reading needs each counter to be followed by a character that can't be part of it. An outline that writes "1a" has none, so `read` fails with `:levels_run_together`. So does one whose counter is followed by its own fill, unless the width is 1, which never adds any.

## Layouts
`Layout(levels, start = 1)` suits a document whose levels each have their own form, as in 1. 1.1 (a) (i). It needs one level or more, and uses the last for any deeper one. The outermost counts from `start`.

A `Level { style, shows }` shows its own `:counter`, which is the default, or its `:path`. A path is every counter from the outermost down, each in its own level's style without wrapping, joined by dots. Either way, only the item's own level's wrapping goes round the label.

`layout.label_items(depths)` numbers a document as an outline does. It fails with `:count_too_large(index)` if an item would count past the largest Int.

**Limits**
- Below a layout's last level, labels can repeat. A flat list's layout labels the depths 0 1 0 as `1. 1. 2.`, which `recover` refuses. Before you nest deeper, add a level for each new depth, as in `Layout(layout.levels + [Level { style: lower_alpha.wrapped("(", ")") }], layout.start)`, or end with one that shows its `:path`.
- Labelling takes memory for every level down to an item's depth, even one that's skipped, in a layout or an outline. One item at depth 2^50 ends the program. So put a bound on depths that come from a file, such as the number of levels that your documents may have, and refuse the rest before you call `label_items`.

## Guessing
`guess(labels, styles = common_styles, numbering = :consecutive)` returns each style that fits, with the items' numbers. Pass `numbering: :with_gaps` if items may be missing. It recognizes the punctuation in `1.`, `1)`, `1:`, `(1)` and `[1]`.

The guess with the smallest numbers is first, going by the one that's farthest from zero. So "i" is a letter after "h", a numeral before "ii", and by itself a numeral first and a letter second.

## Recovering and renumbering
`recover(labels, styles = common_styles, max_steps = 40_000_000)` works out how a document is nested. It returns a `layout` with just the levels that are used, and `items`, which each have a `depth`, their `numbers` from the outermost level down, and `is_doubtful`.

```stet
import docs/counters { recover }

fn main() {
  found = recover(["1.", "1.1", "(a)", "(b)", "(i)", "(ii)", "1.2"])
  Console.print("{found.depths()}")  // [0, 1, 2, 2, 3, 3, 1]
  Console.print("{found.items[5].numbers}")  // [1, 1, 2, 2]

  // Add a clause after (a), and renumber.
  var depths = found.depths()
  depths.insert(3, 1)
  Console.print(found.layout.label_items(depths).join(" "))  // 1. 1.1 (a) 1.2 (a) (i) (ii) 1.3
}
```

A nesting *fits* when all of this is true:
- The first item is outermost, with any number. Each later one continues its predecessor's level or an enclosing one, with the next number, or opens the level just inside its predecessor, at 1.
- Each depth keeps one form throughout: an offered style, with any punctuation that `guess` recognizes, showing its counter or its path. The outermost shows its counter.
- Each level's style expresses that level's first number itself. Later numbers may go to its fallback.
- No two levels that show their own counter would write 1 alike, so "1." never nests under "1.".
- Every label is reproduced exactly.

If several fit, the first item whose depth differs decides. Continuing a level beats opening one, and continuing a deeper level beats continuing a shallower one. After that, the outermost numbers that stay nearest zero win, and then the order of the styles, level by level from the outermost.

An item is *doubtful* if two nestings that fit the whole document give it different depths, so check those against the text. In "(g) (h) (i)", the last could be a letter or a numeral, and a "(j)" after it would settle that. If the outermost style gives the first label to several numbers, `other_starts` has the others that fit.

`recover` fails with `:empty`, or with `:no_nesting(index)` at the first label where the labels so far have no nesting, which is how to find a slip. Indexes start at 0. If the search for the first label's readings gives up, it fails as `guess` does, with the `ReadError` `:too_many_splits`. If too many nestings or starts fit, it gives up with `:too_many_steps`, which blames no label.

**Limits**
- Missing items, skipped levels and depths that change form aren't recovered. So "1. 3.", "1. 1.1.1" and "1. (a) 2. (i)" are each refused at their last label.
- A first label can be any number in letters, so a slip there may go unnoticed. `I. I. II.` is recovered as the letter I with two numerals under it, and `NOTE 1. 2.` starts at 256,729, with nothing doubtful. Check that `layout.start` is what you'd expect, or offer only the styles that the document may use. With just `[upper_roman, decimal]`, both are refused.
- `1.1 1.2 2.1` is refused without its sections' labels, since the outermost level shows its counter. Put them in first, as in `1 1.1 1.2 2 2.1`.
- A level that starts at `(aa)`, as in `1. (aa) (bb)`, is refused in the default styles, since none of them writes 1 so. Offer one that does, such as `Style("doubled", :symbolic(["aa", "bb", "cc"]))` with the rest of the alphabet.

### Time, memory and giving up
In the default styles, time and memory grow with the number of labels times their depth, and recovery never gives up, however long or deep the document is. 100,000 labels take about a second for a contract, and about five if they're 30 levels deep and nearly all doubtful. At 1,000 levels deep they take over 20 seconds and 6 GB.

Other styles can make even a short document cost far more. Alphabets that share letters can double the work with every few labels, and a first label with thousands of readings multiplies the work for each later one. So if you offer any style that isn't one of `common_styles`, recovery counts its steps, and gives up with `:too_many_steps` once it has taken more than `max_steps`. You can then call it again with a higher limit, or offer fewer styles. The limit never changes an answer.

- **The default is 40,000,000 steps.** In an optimized build, reaching it takes up to about five seconds and 750 MB, and both grow in proportion to the limit. Steps are slower if counters are hundreds of characters long: at a width of 1,000, it takes about 15 seconds.
- **Length and depth don't count toward it.** In each of its three passes over a label, recovery has 1,000 free steps, and 32 more for each open level and 12 for each style. What they cost is on top of the figures above, and they can't be saved for a later label.
- **Finding the first label's readings doesn't count either.** `max_splits` limits that, so raising it also raises what recovery can cost, by about 170 MB for each million readings.

## What's proved
These hold for every style, padded or not, and every number and label. Only symbols that can run together in two ways, in a style or one of its fallbacks, can make a read, a guess or a recovery give up with `:too_many_splits`. Nothing is proved about the time, memory or stack that a call takes, unless it's listed here.

**Declaring and writing**
- A declaration is accepted exactly when it's valid, and the style has the symbols, weights, range, sign and limits that were declared.
- A number is written by the first style in the chain of fallbacks that can express it, or else in decimal, and its counter is never empty.
- `can_express` allocates no memory, however long the label would be.

**Padding**
- A width and a fill are accepted exactly when they're valid, and nothing else about the style changes.
- A padded counter is the plain one with just enough fill after its sign to reach the width, and nothing is cut off. The style expresses the same numbers, and writes the others as it did.
- Only the last padding counts, and wrapping before it gives the same style as wrapping after it.
- `padding()` returns the width and the fill that were last given, however the style is wrapped.
- A declared style has no padding of its own, and without any, a counter is just its sign and its symbols.

**Reading**
- A label is only read as a number that's written exactly so, and it's only called `:not_a_label` if there's no such number. `readings` returns all of them.
- A label that two numbers in the range share is never read as one of them.
- A number in the range never reads back as a different one. One outside it can, if it shares its label with a number in the range.
- In a reversible style, a number in the range reads back as itself, unless the search gives up.
- It always reads back if that style's range spans no more than `max_splits`. It also does if the style isn't additive, its own symbols can't run together, and no number of its range but zero needs the fallback.
- `is_reversible_over` says yes only if each number reads back as itself. It says no only if one doesn't, or if symbols can run together.

**Multilevel labels**
- A label is only read as numbers that are written exactly so, and it's only called `:not_a_label` if there are none.
- It's never cut in the wrong place: if it's read, it has as many levels as it was written with, and each comes back as it would alone.
- A label is never read if one of its levels runs together with the next, and only such a level gets `:levels_run_together`. That goes for the label's last level too, as if another followed it. So an outline of "(1)" and then bare letters, with no separator, refuses "(1)a", since a third level would make it "(1)aa".
- A level runs together if nothing comes between its counter and the next, or if the first character between them could be in its counter. Those characters are the decimal digits, and any that its style or a fallback has in a symbol, after the start of its sign, or as the fill for a width above 1.
- If no level runs together, and each number is in the range of a reversible style, the label reads back, unless the search gives up.

**Guessing**
- Each guess is one of the styles that you offered, perhaps with punctuation outside its own wrapping. It reproduces every label, with numbers that are consecutive or rising, as you asked, and the style itself expresses at least one of them.
- A list that an offered style wrote is found if its numbers are consecutive or rising, as you asked, unless the fallback wrote all of it.
- With `:consecutive`, it's found with the numbers that it was written with. With `:with_gaps`, only the first is sure to be the same. The later ones are no higher than they were, if the style itself wrote the first.
- The guesses are in order of how far their numbers get from zero.

**Layouts**
- A layout is accepted exactly when it has a level, and has the levels and the start that were declared.
- Each item gets its counter or its path, in its own level's wrapping. Its numbers count from the start, through skipped levels and those beyond the last.
- A document is refused exactly when a count would pass the largest Int, and at the first such item.

**Recovery**
- If any nesting fits, the document isn't refused, unless recovery gives up with `:too_many_splits` or `:too_many_steps`. It isn't proved that the call can't panic instead.
- It never fails with `:too_many_steps` if every style that's offered is one of `common_styles`.
- If a document is refused at a label, no nesting fits the labels up to and including that one. It's called `:empty` exactly when it is.
- There's an item for each label, and one that isn't doubtful has the same depth in every nesting that fits.
- Labelling the recovered depths with the recovered layout gives back every label. That's checked on every call, which would panic sooner than return anything else.

No index or sum in the package is out of range, unless an outline counts past the largest Int. That's checked at run time, as are a few facts that recovery relies on, such as that its search leaves it a nesting to choose. Reading is strict because every call checks its answer, by writing the number again.

## What's only tested
- That the four systems count as those of CSS do. The step that picks each symbol is proved, but whole labels are only compared with a plain model that was written here, and the Roman numerals with a table.
- The ready-made styles: each of their symbols, and that they're reversible.
- The defaults of the options, which `StyleError` an invalid declaration or padding gets, and the wording of each failure.
- The exact step at which reading gives up.
- How long calls take: that a high `max_symbols` doesn't make one build a huge label that it neither takes nor returns (`is_reversible_over` does), that a label longer than the width isn't searched again for fill, and that `guess` doesn't search a label again for each reading of another.
- Which punctuation `guess` recognizes, the order of guesses that tie, which later numbers it picks for a list with gaps that starts in the fallback, and that it gives only one guess for each style, punctuation and first number. Generated lists are compared with a model that tries every numbering.
- Which level's failure a multilevel label gets if several would fail, and the numbers that its `:ambiguous` lists.
- That an outline's `label_items` counts correctly.
- The rest of recovery: that the nesting it returns keeps to the other rules of fitting, is the preferred one and has no unused levels; the items' `numbers` and `other_starts`; that a doubtful item really has two depths; and that a refusal isn't later than it should be. Generated documents are compared with a model that lists every nesting.
- How long recovery takes, how much memory it needs and when it gives up. Scripts run documents of 100,000 labels, and short ones that very many nestings or starts fit. That the default styles have no document whose cost runs away is only what searching for one has shown.
