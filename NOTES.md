# Notes

## Open questions about the spec
- **Does "restores any list" cover a list of another size?** Here a permutation has a size, and a list or a second permutation of another size is refused. A row with one column too many is more likely a mistake than a wish to leave that column alone.
- **Does "a list of positions" say where each item goes, or where it comes from?** Both readings are common, and each is the other's inverse. So there's a constructor for each, and its name says which.

## Rules that must always hold
1. A permutation never loses an item or repeats one, and input that would is refused.
2. Applying a permutation and then its inverse gives me my list back.
3. Composing two permutations is the same as applying one and then the other, and a power is the same as repeating one that many times, however many that is.
4. A root that I'm given, raised to its power, is exactly the original.
5. I'm refused a root only if there isn't one.
6. The swaps, the cycles and the cycle notation that I'm given all rebuild the same permutation.
7. A relabeling that I'm given turns the one permutation into the other, and I'm refused one only if there isn't one.
