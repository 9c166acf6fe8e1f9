# Notes

## Open questions about the spec
- **Does "restores any list" cover a list of another size?** Here a permutation has a size, and a list or a second permutation of another size is refused. A row with one column too many is more likely a mistake than a wish to leave that column alone.
- **Does "a list of positions" say where each item goes, or where it comes from?** Both readings are common, and each is the other's inverse. So there's a constructor for each, and its name says which.
- **Should a refused root say how many cycles would be enough?** Here `multiple_of` is the first multiple that the count misses. So for an 8th root, one swap is told that it needs a multiple of 2, two swaps a multiple of 4, and four swaps a multiple of 8. Saying 8 at once would help more, but that number can outgrow an Int, and for a 0th root there's none, so `NoRoot` would have to change.
- **Should a number with leading zeros be refused in cycle notation?** Here it's accepted, so that padded positions such as `(01 02)` can be read. But commas separate positions, so `(5 1,002)` is read as `(5 1 2)`, with no warning. Refusing them would catch some thousands separators, though not the one in `1,234`.

## Rules that must always hold
1. A permutation never loses an item or repeats one, and input that would is refused.
2. Applying a permutation and then its inverse gives me my list back.
3. Composing two permutations is the same as applying one and then the other, and a power is the same as repeating one that many times, however many that is.
4. A root that I'm given, raised to its power, is exactly the original.
5. I'm refused a root only if there isn't one, and the reason that I'm given is true.
6. The swaps, the cycles and the cycle notation that I'm given all rebuild the same permutation.
7. A relabeling that I'm given turns the one permutation into the other, and I'm refused one only if there isn't one.
8. Cycles and cycle notation that I give are followed as written, and refused only if they're malformed, overlap or leave the range.
9. The order is the fewest repeats that bring every item back, the swaps are the fewest that would do, and the parity is that of any swaps that would.

## Other rules
- Cycles that share a position are refused and not multiplied, since books disagree on which would be applied first.
- Cycles of one position or none are accepted and do nothing, and so is a swap of a position with itself. Blank text parses as the identity, which prints as `()`.
- Cycles are listed and printed with each one's lowest position first, in order of those positions.
- The exponent of a root may be negative or 0. Only the identity has a 0th root.
- Where several roots or relabelings would do, the same input always gets the same one. It needn't be the one that moves the fewest items.
- `NoRoot` names one cycle length that rules a root out, though there may be others. Its `multiple_of` is necessary, but a count that meets it may still be refused for a larger one.
- `relabeling_to` returns none for a permutation of another size, and doesn't fail.
- In cycle notation, a number that's too large for an Int is `BadNotation`, and not `BadPosition`.
- In cycle notation, a number may have leading zeros but no sign. Any run of blanks and commas may stand inside the parentheses, but only blanks outside them.
- Text that has both bad notation and a bad position fails with `BadNotation`.
