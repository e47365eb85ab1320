# Notes
## Open questions
None.

## Rules that must always hold
1. Every integer gets a label. A number that my style can't express is written by its fallback, and no other number is.
2. Within a reversible style's range, every number reads back as itself. The one exception is that a search may give up at its limit, with `:too_many_splits`. It never gives a wrong number.
3. A label is only read as a number that the style writes in exactly that way, so "IIII" is refused. So is "007" in plain decimal, and "7" in decimal that's padded to three digits.
4. If two numbers in the range share a label, I'm told, and never handed just one of them. For a document's first label, recovery takes the start nearest zero, and lists the others that fit in `other_starts`.
5. A style is suggested for my list only if it reproduces every label.
6. A multilevel label is never cut in the wrong place: each level reads back as it would alone, or the label is refused.
7. Labelling the recovered depths with the recovered layout gives back every one of my labels exactly.
8. If any nesting fits, my document isn't refused, unless a search gives up, with `:too_many_splits` or `:too_many_steps`.
9. An item that isn't marked doubtful has the same depth in every nesting that fits.
10. A padded counter is the plain one with just enough fill to reach the width, and nothing is ever cut off.
11. Styles that have no padding answer exactly as they did before there was padding.
12. However many nestings or starts fit, recovery never crashes or runs away: it answers, or gives up at a limit that README.md states. It never gives up in the default styles.
13. A recovery that doesn't give up has exactly the answer that the rules give.

## Other rules
- A style is reversible if no two numbers of its range share a label. Other styles can still be declared and written, and reading a shared label fails with the numbers that share it.
- If a fallback's label is also that of a number in the range, `read` gives the one in the range, and `readings` gives both. Binary from 0 to 255 writes both 8 and 1000 as "1000", and reads it as 8.
- A number that needs more than `max_symbols` symbols counts as one that the style can't express.
- If one style's search gives up, the whole guess fails, since that style might have fit.
- An outline refuses every label at a level where nothing marks the end, such as "1a", even if only one cut makes sense.
- An additive style takes the heaviest weight that fits and never backs up, so with weights 5 and 3, the number 6 goes to the fallback. Zero needs a symbol of weight 0.
- Positional and alphabetic styles need two symbols or more.
- Labels are compared byte for byte. Case, spaces and Unicode normalization all count.
- If the search gives up, `read` still finds a label of the range where it can do so without a fallback's search: by trying each number of a range that spans no more than `max_splits`, or by searching digits, letters or marks that write all of it. `readings` and `guess` need every reading, so they fail.
- A fallback's labels have its own sign, and the wrapping of the style that was asked.
- A style isn't suggested if its fallback would have to write every label, and an empty list gets no guesses.
- With gaps, a label that could be several numbers gets the lowest that's above the item before it. If the fallback would write all of those, the last label that can be the style's own is read that way. So hexadecimal from 16 up fits "1", "10", "11" as 1, 10 and 17.
- Guesses that tie keep the order of the styles.
- A list that counts down, or repeats a number, gets no guesses.
- In `label_items`, a level that's skipped counts as having had its first item.
- An outline writes no numbers as "", which it doesn't read back.
- If a document's first item skips a layout's outermost level, that level counts as having had the item numbered `start`.
- Recovery only searches for the readings of the first label, as a consecutive guess does. So no later label can make it fail with `:too_many_splits`.
- If recovery reaches `max_steps` before it reaches a slip, it gives up, and doesn't report the slip.
- If nestings tie on their depths, their distance from zero and all of their styles, the outermost level takes the punctuation that guessing tries first, and then the lower start.
- If both the width and the fill are wrong, the refusal is about the width.
