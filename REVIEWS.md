# Reviews
## 2027-01-07, at c1ddda8
Two bugs, both in `recover`, and both only seen when the first label has many thousands of readings. That takes symbols that overlap, such as README.md's "a" and "aa", so few users will meet them. I found no wrong answer.

### Bugs
**1. `recover` runs out of stack on two short labels, once `max_splits` is raised.**

```stet
runs = Style("runs", :alphabetic(["a", "aa"]), max_splits: 1_000_000)
recover([runs.write(24574), runs.write(24575)], [runs])  // 27 a's, and then 15
```

- Right answer: depths [0, 0], starting at 24574. That nesting fits and no search gives up, so rule 8 of NOTES.md applies. Raising `max_splits` is what a user would do after `:too_many_splits`. `guess` fits the same labels in 0.3 s.
- What it did: the program ended within a second, with "stopped: Depth. The recursion is too deep". A first label of 26 a's is recovered. I saw no crash with the default `max_splits`.

**2. `recover` takes minutes on 30 short labels, with the default limits.**

```stet
runs = Style("runs", :alphabetic(["a", "aa"])).padded(22, "a")
labels: List<Text> = List.filled_by(30, i => runs.write(i + 1))  // each is 22 a's
recover(labels, [runs])
```

- Right answer: the one that it gives (start 1, with 20,271 other starts), in seconds. README.md says that time grows with the labels times their depth, "and not with the number of nestings that fit". `guess` finds the same 20,272 starts in 0.6 s.
- What it did: it took 116 s. The first 10 labels took 80 s, and the first alone 14 s.
- Padding isn't needed. Unpadded, the one label of 20 a's (10,946 starts) takes 0.26 s, and of 22 (28,657) 2 s. With `max_splits` at 10,000,000, 24 a's take 14 s and 26 take 93 s, where `guess` takes 0.2 s.

### For the owner to decide
These are as documented, but could hurt a user. I saw each of them.
- **A padded style keeps its name.** With two-digit offered after the defaults, "10", "11" gets two guesses that are both named "decimal", and "01", "02" gets one named "decimal". A style doesn't show its width or fill, so a caller that saves the name loses the padding. Should it show them?
- **Renumbering below a layout's last level can repeat a label.** A layout with just "1.", such as a flat list has, labels the depths 0 1 0 as `1. 1. 2.`, with no warning, and `recover` refuses that.
- **A stray word or a slip in the first label can be recovered as letters.** `NOTE 1. 2.` comes back as item 256,729 with two items under it, and `IIII. 1.` starts at 87. Nothing is doubtful.
- **A number outside the range can read back as another.** Binary from 0 to 255 writes 1000 as "1000" and reads that as 8, in an outline too. The owner has settled this one before.
- **A huge depth ends the program.** `layout.label_items` with a depth of 2^50 runs out of memory, so a caller has to limit the depths that it takes from a file.

### What I tried
- An independent model in Python, through a caller that isn't committed. It agreed on about 39,000 random cases each of writing, reading (damaged labels too), outlines, both kinds of guess, and recovery with its doubts, refusals and other starts. The styles had all four systems, fallbacks, wrapping, and fills that collide with symbols, signs and punctuation, including NUL, newline and emoji.
- The ends of Int, no styles, the same style twice, an empty label, a label of 10 MB, and an outline label of a million levels.
- Documents of 100,000 labels: padded contracts and patents (under 1 s), random ones up to 52 levels deep (up to 4 s), and a contract with 99 styles offered (3 s) and with every width up to 1,000 (40 s). A document 5,000 levels deep took 10 s.
- 1,000 labels at width 1,000, with a fill that's one of the symbols. The slowest was a one-mark tally, at 17 s to recover and 21 s to guess with gaps.

## 2027-01-07, second review, at 439855f
Two more bugs, both of time and memory where README.md promises otherwise. Each takes input that was built for it, so few users will meet them. I found no wrong answer. The code hasn't changed since the first review, so its two bugs are still open.

### Bugs
**1. `recover` takes exponential time and memory on a short document, with the default limits.**

```stet
var styles = List<Style>(), labels = List<Text>()
for i in 0..21 {
  for letters in ["ax", "bx", "xy"] {
    styles.push(Style(letters, :alphabetic(each_char(letters))).wrapped("", "{i}"))
  }
}

for first in ["a", "b"] {
  for i in 0..21 { labels += ["{first}{i}", "x{i}"] }  // a0 x0 a1 x1 … b0 x0 b1 x1 …
}

recover(labels, styles)
```

- Right answer: the one that it gives (depths 0 0 1 1 … 41 41), in about a second and a few megabytes. README.md says that time and memory "grow with the number of labels times their depth, and not with the number of nestings that fit", and this is 84 labels.
- What it did: it took 55 s and 10 GB. With 20 in place of 21 it took 24 s and 5 GB, and with 16, 1.3 s and 0.3 GB. So four more labels double both. I stopped short of filling the memory.
- This isn't the first review's bug 2. No symbols overlap, and the first label has one reading.
- Two styles after the defaults are enough to hurt: the alphabets "k", "i" and "K", "I". Write a to i in each of the six punctuations, then A to I likewise, then "k", "i" and "K", "I" likewise, and then 1 to 3000. Those 3,132 labels took 29 s and 5 GB. Without the twelve labels "i" and "I" that follow a "k" or a "K", they took 0.1 s.
- I couldn't make it happen with the default styles alone.

**2. `is_reversible_over` builds huge labels when `max_symbols` is high.**

```stet
tally = Style("tally", :symbolic(["|"]), max_symbols: Int.max_value())
tally.is_reversible_over(Range { from: 500_000_000, to: 500_000_000 })
```

- Right answer: true, at once. README.md says of calls "that a high `max_symbols` doesn't make one build a huge label that it neither takes nor returns", and this one takes a range and returns a Bool. The style is the one in tests/long_labels.tests.
- What it did: it returned true after 15 s and 8 GB, which is 16 bytes for each mark. The range 1 to 100,000 took 101 s.
- It's the lesser bug, since README.md also says that this call "tries" each number. The owner may prefer to make it an exception to the sentence above.

### For the owner to decide
These follow the rules, or no rule covers them, but they could hurt a user. I saw each of them.
- **Roman numerals that repeat or restart can be recovered as nested, with nothing doubtful.** `I. I. II.` comes back as the letter I with two numerals under it, and `II. I. II. III.` as item 35 with three. Renumbering would then follow "I." with "J.". The same slip in digits, `1. 2. 1. 2.`, is refused.
- **Clauses without their sections' labels are refused.** `1.1 1.2 2.1` and `1.0 1.1` fail at index 0, though the first label has no slip. That follows from "the outermost shows its counter", but README.md's limits don't mention it.
- **A level that starts at "aa" is refused in the default styles.** That's the American statute's `(a) (1) (A) (i) (I) (aa)`, and the German outline's `I. A. 1. a) aa)`. No ready-made style writes 1 as "aa".
- **Another package can't compare styles or layouts.** `guess(["1"])[0].style == decimal` doesn't compile. So a caller has to tell which style was picked by its name, which a padded style shares, or by what it writes.

### What I tried
- Long documents against an independent model in Python that keeps every state: 1,200 of 150 labels and 80 of 8,000, steered toward many possible nestings, and half of them with extra alphabets that collide with the defaults. Depths, doubts, levels, starts and other starts all agreed. None took over 0.2 s.
- The package as a user gets it, by `stet add` in a new project. README.md's three examples print what they say.
- Hebrew, Armenian and Japanese numerals, on a few known labels and for reversibility over their ranges. The Welsh alphabet is rightly not reversible.
- Alphabets of 1,000 and 20,000 symbols, and ready-made styles that run into their fallbacks, on 100,000 labels, and a chain of 2,000 fallbacks on 5,000. The slowest was guessing with gaps in the largest alphabet, at 15 s. The rest took under 2 s.
- `recover` inside tasks, on a first label with 28,657 readings. It didn't run out of stack.
- Not tried: a JavaScript or WebAssembly build, or a web page, where the stack is much smaller.
