# Notes

## Open questions about the spec
- Should items that no move touches count toward the head start? The rule was to follow from the size and the number of moves alone, so for now they do. With two moves on 12 of 2,000 items, a generous limit therefore adds 0.3 s and 160 MB to a new set's first answer of out of reach, though counting takes 5 ms. A caller can avoid that by asking `can_reach` first.

## Rules that must always hold
1. A permutation never loses an item or repeats one, and input that would is refused.
2. Applying a permutation and then its inverse gives me my list back.
3. Composing two permutations is the same as applying one and then the other, and a power is the same as repeating one that many times, however many that is.
4. A root that I'm given, raised to its power, is exactly the original.
5. I'm refused a root only if there isn't one, and the reason that I'm given is true.
6. The swaps, the cycles and the cycle notation that I'm given all rebuild the same permutation. Notation with names does so when it's read with the same names.
7. A relabeling that I'm given turns the one permutation into the other, and I'm refused one only if there isn't one.
8. Cycles and cycle notation that I give are followed as written, and refused only if they're malformed, overlap or leave the range. With names, a word leaves the range unless it's the name of exactly one position.
9. The order is the fewest repeats that bring every item back, the swaps are the fewest that would do, and the parity is that of any swaps that would.
10. The multiple that a refused root tells me is both needed and enough. With the same exponent, cycles of that length rule out a root exactly when their count isn't a multiple of it. If I'm told none, any such cycle rules it out.
11. Any repeats, way or route that I'm given does exactly what I asked, and no shorter one would. Among equally short lists of moves, it's the first in dictionary order.
12. I'm told that something can't be done only if nothing would do it, and that it's too far only if it can be done with more moves. Reach and count are certain, and never just very likely.
13. With the names `0`, `1`, `2` and so on, in that order, I'm given exactly the text that I get without names.
14. A way that README.md calls short is found without waiting for the set to be counted, whatever limit allows it.
15. For a target that's out of reach, no limit adds more than README.md says, however many moves the set has.

## Other rules
- A list or a permutation of another size is refused. A row with one column too many is more likely a mistake than a wish to leave that column alone.
- A list of positions has two constructors, one for where each item goes and one for where it comes from. Both readings are common, and each is the other's inverse.
- Cycles that share a position are refused and not multiplied, since books disagree on which would be applied first.
- Cycles of one position or none are accepted and do nothing, and so is a swap of a position with itself. Blank text parses as the identity, which prints as `()`.
- Cycles are listed and printed with each one's lowest position first, in order of those positions.
- The exponent of a root may be negative or 0. Only the identity has a 0th root.
- Where several roots or relabelings would do, the same input always gets the same one. It needn't be the one that moves the fewest items.
- `NoRoot` names one cycle length that rules a root out, though there may be others.
- Its `multiple_of` is the largest divisor of the exponent, without its sign, whose prime factors all divide the length. It never depends on the count.
- If the exponent is 0, or that divisor is too large for an Int, `multiple_of` is none, and the message ends "and would have to be 0".
- A refusal is quick even for an exponent of over a million digits.
- `relabeling_to` returns none for a permutation of another size, and doesn't fail.
- In cycle notation, a number that's too large for an Int is `BadNotation`, and not `BadPosition`.
- In cycle notation, a number may have leading zeros but no sign. Any run of blanks and commas may stand inside the parentheses, but only blanks outside them.
- Inside the parentheses a comma always separates two positions, and never thousands, so `(5 1,002)` means `(5 1 2)`.
- Text that has both bad notation and a bad position fails with `BadNotation`.
- A move keeps its number even if it's the identity or repeats another. Undoing a move isn't a move.
- A target that nothing makes is out of reach whatever the limit, and never too far.
- The limit of a shortest way is trusted, as a size is. Any Int from 0 up will do, and a negative one panics.
- Making a set of moves does no searching.
- Where several moves, move numbers or a route's two positions are at fault, the refusal is about the first.
- A route from a position to itself is still refused if the position is out of range.
- With names, cycles start and are ordered by position, and not by name.
- With names, a word is any run of characters other than blanks, commas and parentheses. The blanks are space, tab, CR and LF, so any other kind of space is part of a word.
- A word has to match a name byte for byte. A number is just another word, of any length, and never stands for a position.
- Reading with names refuses bad notation first. Otherwise it refuses the first word in the text that isn't a name, that several positions share, or that was already used, even in a cycle of one.
- Writing with names refuses a list of another size first. Otherwise it refuses the lowest position that moves and whose name isn't a word, or is also another position's.
- Any name will do for a position that doesn't move, or that the text doesn't mention. So a header row with a `first name` or two empty columns still works for its other columns.
