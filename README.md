# counters
This Stet package writes and reads the counters that number a document's parts, such as iv, AA, ††† and 2.b.iii. Use it to number a list, to turn a label back into its number, to work out which style an existing list is in, or to renumber a nested document after an edit.

Add it to your project with `stet add PATH/TO/THIS/FOLDER docs/counters`. Each example below is a whole program, and its comments show what it prints. demo/main.stet is a longer tour.

After the everyday jobs come [the fine print](#the-fine-print), [what's proved](#whats-proved) and [what's only tested](#whats-only-tested).

## Writing and reading a counter
A *style* gives every integer a label, and reads labels back. Reading is strict, so it only accepts a label that the style would write in exactly that way.

```stet
import docs/counters { lower_alpha, lower_roman }

fn main() {
  Console.print(lower_roman.write(14))  // xiv
  Console.print("{lower_roman.read("xiv")}")  // 14
  Console.print(lower_alpha.wrapped("(", ")").write(27))  // (aa)

  _ = lower_roman.read("xiiii") catch problem {
    Console.print("{problem}")  // the style doesn't write any number in this way
  }
}
```

These styles are ready to use: `decimal`, `lower_roman` and `upper_roman` (1 to 3999), `lower_alpha` and `upper_alpha` (z, aa, ab), `lower_repeated` and `upper_repeated` (z, aa, bb), `lower_greek` and `footnotes` (\*, †, ‡, §, ‖, ¶). `common_styles` lists them all. A number that a style can't express, such as 0 in Roman numerals, is written by its *fallback*, which for these is decimal.

- `style.read(label)` fails with `:not_a_label` if no number is written that way, and with `:ambiguous(numbers)` if it can't tell which of several is meant.
- `style.readings(label)` returns every number that's written that way.
- `style.can_express(n)` says whether a number's label is the style's own, and not its fallback's.
- `style.wrapped(prefix, suffix)` returns the style with that text around its labels, in place of any that it had.

## Declaring your own style
`Style(name, system)` declares a style, or fails with a `StyleError`. A symbol is any text that isn't empty, and no symbol may be listed twice.

```stet
import docs/counters { Range, Style, lower_roman }

fn main() {
  marks = Style(
    "marks",
    :symbolic(["*", "†", "‡"]),
    range: Range { from: 1, to: 9 },
    fallback: lower_roman,
  )

  Console.print("{marks.write(8)} {marks.write(10)} {marks.write(0)}")  // ††† x 0
}
```

There are four systems, which count as those of CSS do.

| System | Counts from 1 as | Range, unless you give one |
|-|-|-|
| `:positional(["0", "1"])` | 1, 10, 11, 100 | every Int |
| `:alphabetic(["a", "b"])` | a, b, aa, ab | 1 and up |
| `:additive([(3, "T"), (1, "I")])` | I, II, T, TI | 0 and up |
| `:symbolic(["*", "†"])` | \*, †, \*\*, †† | 1 and up |

You can also give these options:
- `range` has the numbers that the style applies to, including both ends.
- `fallback` is the style that writes whatever this one can't express. It's decimal by default, and may have a fallback of its own.
- `negative` is the sign before a negative number that's in the range. It's "-" by default.
- `max_symbols` is 1,000 by default. The style can't express a number that takes more symbols than that.

A style is *reversible* if no two numbers of its range share a label. An alphabet with c, h and ch isn't, once it counts far enough to put c before h. You can still declare and write such a style, but `read` calls a shared label `:ambiguous`. To check a style, call `style.is_reversible_over(range)`, which tries whether each of those numbers reads back as itself. If a fallback's label is also that of a number in the range, `read` returns the one in the range, and `readings` returns both.

## Padding a counter
`style.padded(width, fill)` returns a style that puts the fill in front of a counter until it's `width` characters long, and never cuts a longer one. A character is a Unicode code point. The call fails with a `StyleError` unless the width is from 1 to 1,000 and the fill is one character.

```stet
import docs/counters { decimal }

fn main() {
  three_digit = decimal.padded(3, "0")
  Console.print("{three_digit.write(7)} {three_digit.write(-7)}")  // 007 -07
  Console.print(decimal.padded(4, "0").wrapped("[", "]").write(1))  // [0001]
}
```

- A negative sign counts toward the width and stays in front. Wrapping doesn't count, and goes round the padded counter, whichever you give first.
- The style keeps its name, and expresses the same numbers. One that goes to the fallback has the fallback's own padding, if it has any, so padded Roman numerals still write 0 as "0".
- Padding a style again replaces its padding. `style.padding()` returns the last `Padding { width, fill }` that it was given, even a width of 1, or none if it was never padded. It never returns its fallback's.
- Reading is as strict as ever, so `three_digit` refuses "7" and "0007".
- A fill that's also a symbol or the sign can give two numbers one label. Letters padded to 2 with "a" write both 2 and 28 as "ab", which `read` calls `:ambiguous`.

## Numbering a nested list
An *outline* joins the counters of several levels into one label. A *layout* suits a document whose levels each have their own form, as in 1. 1.1 (a). Both can label a whole document, given the depth of each item, where the outermost depth is 0.

```stet
import docs/counters { Layout, Level, Outline, decimal, lower_alpha, lower_roman }

fn main() {
  outline = Outline([decimal, lower_alpha, lower_roman])
  Console.print(outline.write([2, 2, 3]))  // 2.b.iii
  Console.print("{outline.read("2.b.iii")}")  // [2, 2, 3]
  Console.print(outline.label_items([0, 1, 1, 0]).join(" "))  // 1 1.a 1.b 2

  layout = Layout([
    Level { style: decimal.wrapped("", ".") },
    Level { style: decimal, shows: :path },
    Level { style: lower_alpha.wrapped("(", ")") },
  ])

  Console.print(layout.label_items([0, 1, 2, 2, 1]).join(" "))  // 1. 1.1 (a) (b) 1.2
}
```

`Outline(styles, separator = ".")` has a style for each level, and uses the last for any deeper one. With wrapped styles and an empty separator, it writes 1(a)(iv).

`Layout(levels, start = 1)` needs one level or more, and also uses the last for any deeper one. The outermost counts from `start`. A level shows its own `:counter`, which is the default, or its `:path`. A path is every counter from the outermost down, each in its own level's style without wrapping, joined by dots. Either way, only the item's own level's wrapping goes round the label.

There are some limits:
- An outline can only read a label if each counter is followed by a character that can't be part of it. One that writes "1a" has none, so `read` fails with `:levels_run_together`, as the fine print explains.
- A layout's `label_items` fails with `:count_too_large(index)` if an item would count past the largest Int.
- Below a layout's last level, labels can repeat. A flat list's layout labels the depths 0 1 0 as `1. 1. 2.`, which `recover` refuses. Before you nest deeper, add a level for each new depth, as in `Layout(layout.levels + [Level { style: lower_alpha.wrapped("(", ")") }], layout.start)`, or end with one that shows its `:path`.
- Labelling takes memory for every level down to an item's depth, even one that's skipped, in a layout or an outline. One item at depth 2^50 ends the program. So put a bound on depths that come from a file, such as the number of levels that your documents may have, and refuse the rest before you call `label_items`.

## Guessing a list's style
`guess(labels, styles = common_styles, numbering = :consecutive)` returns each style that reproduces every label, along with the items' numbers. It recognizes the punctuation in `1.`, `1)`, `1:`, `(1)` and `[1]`.

```stet
import docs/counters { guess }

fn main() {
  if guess(["(h)", "(i)"]).first() is some(best) {
    Console.print("{best.style.name} {best.numbers}")  // lower-alpha [8, 9]
    Console.print(best.style.write(10))  // (j)
  }
}
```

The guess with the smallest numbers is first, going by the one that's farthest from zero. So "i" is a letter after "h", a numeral before "ii", and by itself a numeral first and a letter second.

Pass `numbering: :with_gaps` if items may be missing. The numbers still have to rise, so a list that counts down or repeats a number gets no guesses. A style isn't suggested if its fallback would have to write every label.

The default styles have no padding, so offer a padded one if you expect it, as in `common_styles + [decimal.padded(2, "0")]`. Two guesses can then have the same name and wrapping, and differ only in `style.padding()`, so save that too.

## Recovering and renumbering a document
`recover(labels, styles = common_styles)` works out how a document is nested, from its labels alone. It returns a `layout` with just the levels that are used, and `items`, which each have a `depth`, their `numbers` from the outermost level down, and `is_doubtful`. To renumber the document, change the depths and give them to the layout.

```stet
import docs/counters { common_styles, decimal, recover }

fn main() {
  found = recover(["1.", "1.1", "(a)", "(b)", "(i)", "(ii)", "1.2"])
  Console.print("{found.depths()}")  // [0, 1, 2, 2, 3, 3, 1]
  Console.print("{found.items[5].numbers}")  // [1, 1, 2, 2]

  // Add a clause after (a), and renumber.
  var depths = found.depths()
  depths.insert(3, 1)
  Console.print(found.layout.label_items(depths).join(" "))  // 1. 1.1 (a) 1.2 (a) (i) (ii) 1.3

  // Offer any other style that the document uses.
  padded = recover(["1.", "1.01", "(a)", "2."], common_styles + [decimal.padded(2, "0")])
  Console.print(padded.layout.label_items([0, 1, 1, 0]).join(" "))  // 1. 1.01 1.02 2.
}
```

An item is *doubtful* if two nestings that fit the whole document give it different depths, so check those against the text. In "(g) (h) (i)", the last could be a letter or a numeral, and a "(j)" after it would settle that. If the outermost style gives the first label to several numbers, `other_starts` has the others that fit.

`recover` fails with `:no_nesting(index)` at the first label where the labels so far have no nesting, which is how to find a slip. Indexes start at 0. It fails with `:empty` if there are no labels. With styles other than the default ones it can also give up, as the fine print explains.

There are some limits:
- Missing items, skipped levels and depths that change form aren't recovered. So "1. 3.", "1. 1.1.1" and "1. (a) 2. (i)" are each refused at their last label.
- A first label can be any number in letters, so a slip there may go unnoticed. `I. I. II.` is recovered as the letter I with two numerals under it, and `NOTE 1. 2.` starts at 256,729, with nothing doubtful. Check that `layout.start` is what you'd expect, or offer only the styles that the document may use. With just `[upper_roman, decimal]`, both are refused.
- `1.1 1.2 2.1` is refused without its sections' labels, since the outermost level shows its counter. Put them in first, as in `1 1.1 1.2 2 2.1`.
- A level that starts at `(aa)`, as in `1. (aa) (bb)`, is refused in the default styles, since none of them writes 1 so. Offer one that does, such as `Style("doubled", :symbolic(["aa", "bb", "cc"]))` with the rest of the alphabet.

## The fine print
### Which nesting recovery takes
A nesting *fits* when all of this is true:
- The first item is outermost, with any number. Each later one continues its predecessor's level or an enclosing one, with the next number, or opens the level just inside its predecessor, at 1.
- Each depth keeps one form throughout: an offered style, with any punctuation that `guess` recognizes, showing its counter or its path. The outermost shows its counter.
- Each level's style expresses that level's first number itself. Later numbers may go to its fallback.
- No two levels that show their own counter would write 1 alike, so "1." never nests under "1.".
- Every label is reproduced exactly.

If several fit, the first item whose depth differs decides. Continuing a level beats opening one, and continuing a deeper level beats continuing a shallower one. After that, the outermost numbers that stay nearest zero win, and then the order of the styles, level by level from the outermost.

### When an outline's levels run together
A level runs together with the next if nothing comes between their counters, or if the first character between them could be in its counter. Those characters are the decimal digits, and any that its style or a fallback has in a symbol, after the start of its sign, or as the fill for a width above 1. `read` then fails even if only one cut makes sense. That goes for a label's last level too, so an outline of "(1)" and then bare letters, with no separator, refuses "(1)a", since a third level would make it "(1)aa".

### When reading gives up
Symbols that overlap, as "a" and "aa" do, can split one label in very many ways, and reading has to search them. `Style` has one more option, `max_splits`, which limits that search and is 100,000 by default. At the limit, `read`, `readings`, `guess` and `recover` fail with the `ReadError` `:too_many_splits`. Recovery only searches for the readings of the first label.

Before `read` fails, it looks for the label in the style's range alone, without searching a fallback. It can do that by searching digits, letters or marks that write all of the range, or by trying each number of a range that spans no more than `max_splits`.

In a padded style, reading searches from each place where the fill could end, and `max_splits` applies to each of those searches.

### Very long labels
A high `max_symbols` doesn't make a call build a huge label that it neither takes nor returns, except for `is_reversible_over`, which writes and reads every label. Checking just the number 500,000,000 in a one-mark tally with no symbol limit takes over ten seconds and 8 GB, so keep its range to numbers whose labels you could afford to write.

### What recovery costs, and when it gives up
In the default styles, time and memory grow with the number of labels times their depth, and recovery never gives up, however long or deep the document is. 100,000 labels take about a second for a contract, and about five if they're 30 levels deep and nearly all doubtful. At 1,000 levels deep they take over 20 seconds and 6 GB.

Other styles can make even a short document cost far more. Alphabets that share letters can double the work with every few labels, and a first label with thousands of readings multiplies the work for each later one. So if you offer any style that isn't one of `common_styles`, recovery counts its steps, and gives up with `:too_many_steps` once it has taken more than `max_steps`. That failure blames no label. You can call it again with a higher limit, as in `recover(labels, styles, max_steps: 100_000_000)`, or offer fewer styles. The limit never changes an answer.

- **The default is 40,000,000 steps.** In an optimized build, reaching it takes up to about five seconds and 750 MB, and both grow in proportion to the limit. Steps are slower if counters are hundreds of characters long: at a width of 1,000, it takes about 15 seconds.
- **Length and depth don't count toward it.** Recovery passes over the labels three times: to follow every nesting, to drop those that don't reach the end, and to choose the depths. For each label in each pass, it has 1,000 free steps, and 32 more for each open level and 12 for each style. What they cost is on top of the figures above, and they can't be saved for a later label.
- **Finding the first label's readings doesn't count either.** `max_splits` limits that, so raising it also raises what recovery can cost, by about 170 MB for each million readings.

## What's proved
Stet's compiler proves these for every style, padded or not, and every number and label. Nothing is proved about the time, memory or stack that a call takes, except that `can_express` allocates no memory.

**Declaring and writing**
- A style, a padding or a layout is accepted exactly when it's valid, and is what was declared.
- A number is written by the first style in the chain of fallbacks that can express it, or else in decimal, and its counter is never empty.
- A padded counter is the plain one with just enough fill after its sign to reach the width, and nothing is cut off. Only the last padding counts, `padding()` returns it, and nothing else about the style changes.
- A layout gives each item its counter or its path, counting from the start. It refuses a document exactly when a count would pass the largest Int, and at the first such item.

**Reading**
- A label is only read as a number that's written exactly so, and it's only called `:not_a_label` if there's no such number. `readings` returns all of them.
- A label that two numbers in the range share is never read as one of them. A number in the range never reads back as a different one, though one outside it can.
- In a reversible style, a number in the range reads back as itself, unless the search gives up. It always does if the range spans no more than `max_splits`, or if the style isn't additive, its own symbols can't run together, and no number of its range but zero needs the fallback.
- Only symbols that can run together in two ways, in a style or one of its fallbacks, can make a call fail with `:too_many_splits`.
- `is_reversible_over` says yes only if each number reads back as itself. It says no only if one doesn't, or if symbols can run together.

**Outlines**
- A label is only read as numbers that are written exactly so, and it's only called `:not_a_label` if there are none. It's never cut in the wrong place: each level comes back as it would alone.
- A label is never read if one of its levels runs together with the next, and only such a level gets `:levels_run_together`.
- If no level runs together, and each number is in the range of a reversible style, the label reads back, unless the search gives up.

**Guessing**
- Each guess is an offered style, perhaps with punctuation. It reproduces every label, with consecutive or rising numbers as you asked, and expresses at least one of them itself. The guesses are in order of how far their numbers get from zero.
- Unless the search gives up, such a list is found if an offered style wrote it, and didn't leave all of it to its fallback. With `:consecutive` it gets the numbers that it was written with. With `:with_gaps`, only the first is sure to be the same.

**Recovery**
- If any nesting fits, the document isn't refused, unless recovery gives up. It isn't proved that the call can't panic instead.
- It never fails with `:too_many_steps` if every style that's offered is one of `common_styles`.
- If a document is refused at a label, no nesting fits the labels up to and including that one. It's called `:empty` exactly when it is.
- There's an item for each label, and one that isn't doubtful has the same depth in every nesting that fits.

**Where the proofs rest on a check at run time**
- Every recovery checks that its layout gives back every label from its depths, and would panic sooner than return anything else. Reading is strict because every call writes the number again.
- No index or sum is out of range, unless an outline counts past the largest Int. That's checked at run time, as are a few facts that recovery relies on, such as that its search leaves it a nesting to choose.

## What's only tested
- Whole labels in the four systems are compared with a plain model of CSS that was written here, and the Roman numerals with a table. Only the step that picks each symbol is proved.
- Tests check the ready-made styles' symbols and reversibility, the options' defaults, which `StyleError` is given, the wording of each failure, and the exact step at which reading gives up.
- They check an outline's `label_items`, which level's failure it reports if several would fail, and the numbers that its `:ambiguous` lists.
- Guesses are compared with a model that tries every numbering. That covers the punctuation, the order of ties, the later numbers of a list with gaps, and that there's only one guess for each style, punctuation and first number.
- Recoveries are compared with a model that lists every nesting. That covers the other rules of fitting, which nesting is preferred, that no level is unused, `numbers`, `other_starts`, that a doubtful item really has two depths, and that a refusal isn't late.
- Time and memory are only tested, and so is when recovery gives up. The tests use huge labels, documents of 100,000 labels, and short ones that very many nestings or starts fit. A search found no document whose cost runs away in the default styles, but that isn't proved.
