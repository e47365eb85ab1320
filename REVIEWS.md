# Reviews
## 2027-01-07, at c1ddda8
Two bugs, both in `recover`, and both only seen when the first label has many thousands of readings. That takes symbols that overlap, such as README.md's "a" and "aa", so few users will meet them. I found no wrong answer.

### Bugs
**1. `recover` runs out of stack on two short labels, once `max_splits` is raised.**

```stet
runs = Style("runs", :alphabetic(["a", "aa"]), max_splits: 1_000_000)
recover([runs.write(24574), runs.write(24575)], [runs])  // 27 a's, and then 15
```

- Right answer: depths [0, 0], starting at 24574. That nesting fits and no search gives up, so rule 8 of NOTES.md applies. Raising `max_splits` is what a user would do after `:too_many_splits`. `guess` fits the same labels in 0.3 s.
- What it did: the program ended within a second, with "stopped: Depth. The recursion is too deep". A first label of 26 a's is recovered. I saw no crash with the default `max_splits`.

**2. `recover` takes minutes on 30 short labels, with the default limits.**

```stet
runs = Style("runs", :alphabetic(["a", "aa"])).padded(22, "a")
labels: List<Text> = List.filled_by(30, i => runs.write(i + 1))  // each is 22 a's
recover(labels, [runs])
```

- Right answer: the one that it gives (start 1, with 20,271 other starts), in seconds. README.md says that time grows with the labels times their depth, "and not with the number of nestings that fit". `guess` finds the same 20,272 starts in 0.6 s.
- What it did: it took 116 s. The first 10 labels took 80 s, and the first alone 14 s.
- Padding isn't needed. Unpadded, the one label of 20 a's (10,946 starts) takes 0.26 s, and of 22 (28,657) 2 s. With `max_splits` at 10,000,000, 24 a's take 14 s and 26 take 93 s, where `guess` takes 0.2 s.

### For the owner to decide
These are as documented, but could hurt a user. I saw each of them.
- **A padded style keeps its name.** With two-digit offered after the defaults, "10", "11" gets two guesses that are both named "decimal", and "01", "02" gets one named "decimal". A style doesn't show its width or fill, so a caller that saves the name loses the padding. Should it show them?
- **Renumbering below a layout's last level can repeat a label.** A layout with just "1.", such as a flat list has, labels the depths 0 1 0 as `1. 1. 2.`, with no warning, and `recover` refuses that.
- **A stray word or a slip in the first label can be recovered as letters.** `NOTE 1. 2.` comes back as item 256,729 with two items under it, and `IIII. 1.` starts at 87. Nothing is doubtful.
- **A number outside the range can read back as another.** Binary from 0 to 255 writes 1000 as "1000" and reads that as 8, in an outline too. The owner has settled this one before.
- **A huge depth ends the program.** `layout.label_items` with a depth of 2^50 runs out of memory, so a caller has to limit the depths that it takes from a file.

### What I tried
- An independent model in Python, through a caller that isn't committed. It agreed on about 39,000 random cases each of writing, reading (damaged labels too), outlines, both kinds of guess, and recovery with its doubts, refusals and other starts. The styles had all four systems, fallbacks, wrapping, and fills that collide with symbols, signs and punctuation, including NUL, newline and emoji.
- The ends of Int, no styles, the same style twice, an empty label, a label of 10 MB, and an outline label of a million levels.
- Documents of 100,000 labels: padded contracts and patents (under 1 s), random ones up to 52 levels deep (up to 4 s), and a contract with 99 styles offered (3 s) and with every width up to 1,000 (40 s). A document 5,000 levels deep took 10 s.
- 1,000 labels at width 1,000, with a fill that's one of the symbols. The slowest was a one-mark tally, at 17 s to recover and 21 s to guess with gaps.
