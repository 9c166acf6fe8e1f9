# Notes

## Rules that must always hold
1. A permutation never loses an item or repeats one, and input that would is refused.
2. Applying a permutation and then its inverse gives me my list back.
3. Composing two permutations is the same as applying one and then the other, and a power is the same as repeating one that many times, however many that is.
4. A root that I'm given, raised to its power, is exactly the original.
5. I'm refused a root only if there isn't one, and the reason that I'm given is true. Its multiple is both needed and enough: with the same exponent, cycles of that length rule out a root exactly when their count isn't a multiple of it. If I'm told none, any such cycle rules it out.
6. The swaps, the cycles and the cycle notation that I'm given all rebuild the same permutation. Notation with names does so when it's read with the same names, and the names `0`, `1`, `2` and so on, in that order, give exactly the text that I get without names.
7. Cycles and cycle notation that I give are followed as written, and refused only if they're malformed, overlap or leave the range. With names, a word leaves the range unless it's the name of exactly one position.
8. A relabeling that I'm given turns the one permutation into the other, and I'm refused one only if there isn't one.
9. The order is the fewest repeats that bring every item back, the swaps are the fewest that would do, and the parity is that of any swaps that would.
10. Any repeats, way or route that I'm given does exactly what I asked, and no shorter one would. Among equally short lists of moves, it's the first in dictionary order.
11. I'm told that something can't be done only if nothing would do it, and that it's too far only if it can be done with more moves. Reach and count are certain, and never just very likely.
12. A way that README.md calls short is found without waiting for the set to be counted, whatever limit allows it.
13. For a target that's out of reach, no limit adds more than README.md says, however many moves the set has.

## Other rules
- A cycle of one position or none is accepted and does nothing, and so is a swap of a position with itself. A position or a name in a cycle of one still can't be used again.
- In cycle notation, blank text is the identity, which prints as `()`. Any run of blanks and commas may stand inside the parentheses, but only blanks outside them. A number with a sign, or one that's too large for an Int, is `BadNotation` and not `BadPosition`. With names, a number is just another word, of any length, and never stands for a position.
- Where several positions, moves or move numbers are at fault, the refusal is about the first that was given. `between` refuses a repeat in the second arrangement before any fault in the first.
- The exponent of a root may be negative or 0. Only the identity has a 0th root.
- Where several roots or relabelings would do, the same input always gets the same one. It needn't be the one that moves the fewest items.
- `relabeling_to` returns none for a permutation of another size, and doesn't fail.
- Making a set of moves does no searching. A move keeps its number even if it's the identity or repeats another.
