# Notes
## Open questions
- **May reading give up on a reversible style?** Rule 2 says no, but it still can if the range spans more than `max_splits` and symbols overlap so much that the search passes that limit. They must be the style's own, or else a fallback's where the style is additive or leaves a number of its range other than zero to a fallback. It fails with `:too_many_splits`, never with a wrong number. The alternatives are to search without a limit, which can hang, or to refuse overlapping symbols, which would rule out Welsh and Czech letters.
- **What is a "reversible" style?** SPEC.md doesn't say. Here it's one in which no two numbers of its range share a label. Other styles can still be declared and written, and reading a shared label fails with the numbers that share it.
- **What if a fallback's label is also the label of a number in the range?** Binary from 0 to 255 writes both 8 and 1000 as "1000". SPEC.md promises that the range reads back, so `read` gives 8, and `readings` gives both.
- **Should one style's search giving up fail a whole guess?** It does, since that style might have fit. The alternative is to return the other styles' guesses, which would silently leave it out.
- **Should an outline read labels such as "1a"?** It refuses every label at a level where nothing marks the end, even if only one cut makes sense. SPEC.md only asks to build multilevel labels. The alternative is to try every cut, and refuse only when several work.
- **How long may a label get?** SPEC.md says "any integer", but the largest one is exabytes of daggers. A number that needs more than `max_symbols` symbols counts as one that the style can't express.

## Rules that must always hold
1. Every integer gets a label. A number that my style can't express is written by its fallback, and no other number is.
2. Within a reversible style's range, every number reads back as itself.
3. A label is only read as a number that the style writes in exactly that way, so "IIII" and "007" are refused.
4. If two numbers in the range share a label, I'm told, and never handed just one of them.
5. A style is suggested for my list only if it reproduces every label.
6. A multilevel label is never cut in the wrong place: each level reads back as it would alone, or the label is refused.

## Other rules
- An additive style takes the heaviest weight that fits and never backs up, so with weights 5 and 3, the number 6 goes to the fallback. Zero needs a symbol of weight 0.
- Positional and alphabetic styles need two symbols or more.
- Labels are compared byte for byte. Case, spaces and Unicode normalization all count.
- If the search gives up, `read` still finds a label of the range where it can do so without a fallback's search: by trying each number of a range that spans no more than `max_splits`, or by searching digits, letters or marks that write all of it. `readings` and `guess` need every reading, so they fail.
- A fallback's labels have its own sign, and the wrapping of the style that was asked.
- A style isn't suggested if its fallback would have to write every label, and an empty list gets no guesses.
- With gaps, a label that could be several numbers gets the lowest that's above the item before it. If the fallback would write all of those, the last label that can be the style's own is read that way. So hexadecimal from 16 up fits "1", "10", "11" as 1, 10 and 17.
- Guesses that tie keep the order of the styles.
- A list that counts down, or repeats a number, gets no guesses.
- In `label_items`, a level that's skipped counts as having had its first item.
- An outline writes no numbers as "", which it doesn't read back.
