# Notes
## Open questions
None.

## Rules that must always hold
1. Every integer gets a label. A number that my style can't express is written by its fallback, and no other number is.
2. Within a reversible style's range, every number reads back as itself. The one exception is that a search may give up at its limit, with `:too_many_splits`. It never gives a wrong number.
3. A label is only read as a number that the style writes in exactly that way, so "IIII" is refused. So is "007" in plain decimal, and "7" in decimal that's padded to three digits.
4. If two numbers in the range share a label, I'm told, and never handed just one of them. For a document's first label, recovery takes the start nearest zero, and lists the others that fit in `other_starts`.
5. A style is suggested for my list only if it reproduces every label.
6. A multilevel label is never cut in the wrong place: each level reads back as it would alone, or the label is refused.
7. Labelling the recovered depths with the recovered layout gives back every one of my labels exactly.
8. Recovery either has exactly the answer that the rules give, so that my document isn't refused if any nesting fits, or it gives up at a limit that README.md states, with `:too_many_splits` or `:too_many_steps`. It never crashes or runs away, however many nestings or starts fit, and it never gives up in the default styles.
9. An item that isn't marked doubtful has the same depth in every nesting that fits.
10. A padded counter is the plain one with just enough fill to reach the width, and nothing is ever cut off.

## Other rules
- Positional and alphabetic styles need two symbols or more.
- An additive style takes the heaviest weight that fits and never backs up, so with weights 5 and 3, the number 6 goes to the fallback. Zero needs a symbol of weight 0.
- A fallback's labels have its own sign, and the wrapping of the style that was asked.
- If both the width and the fill are wrong, the refusal is about the width.
- Labels are compared byte for byte. Case, spaces and Unicode normalization all count.
- `readings` and `guess` need every reading, so they fail if any search gives up, even where `read` could still answer, or another style fits.
- An empty list gets no guesses.
- With gaps, a label that could be several numbers gets the lowest that's above the item before it. If the fallback would write all of those, the last label that can be the style's own is read that way. So hexadecimal from 16 up fits "1", "10", "11" as 1, 10 and 17.
- Guesses that tie keep the order of the styles.
- In `label_items`, a level that's skipped counts as having had its first item. For a layout's outermost level, that's the item numbered `start`.
- An outline writes no numbers as "", which it doesn't read back.
- A consecutive guess only searches for the readings of the first label, as recovery does. So no later label can make either fail with `:too_many_splits`.
- If recovery reaches `max_steps` before it reaches a slip, it gives up, and doesn't report the slip.
- If nestings tie on their depths, their distance from zero and all of their styles, the outermost level takes the punctuation that guessing tries first, and then the lower start.
