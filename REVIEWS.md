# Reviews

## 2027-01-07, at 3b30b75
I found no wrong answer, and two bugs in the time and memory of `shortest_way`.

### What I tried
All of it went through a separate program that imports the package.
- About 150,000 calls, compared with models in Python: ways, routes, counts and reach on up to 7 items, with ties, repeated moves and limits at the edge; powers, roots, refusals, orders, repeats, parity and relabelings on up to 59 items, with exponents of 0, around ±2^63 and far beyond; and writing and reading with odd names (Unicode spaces, NUL, numerals, empty and shared ones) and damaged text. All agreed.
- A million names, with long common prefixes or all the same, a word of 10 MB, and exponents of about a million digits on a million items. Each took under a second.
- Counts on 100 items for a dozen kinds of moves, from two random ones to all 4,950 swaps. Each took under half a second.
- README.md's examples, permutations as keys, and forging a permutation from outside, which doesn't compile.
- `shortest_way` with one argument changed at a time, which found the bugs.

### Bugs
**1. A short way can take minutes, when one that's a move shorter takes milliseconds.** Each set is new, and each target is `set.play(way)`. The riffles are README.md's, with the in-riffle as move 1. With neighbor swaps, move i is `(i i+1)`, for every i.

| Set | Way | Limit | What `shortest_way` did |
|-|-|-|-|
| Riffles on 1,000 cards | 18 in-riffles | 18 | Found it in 6 ms |
| The same | **19 in-riffles** | 19 | **No answer in 400 s**, when I stopped it |
| Riffles on 1,026 cards | 19 in-riffles | 19 | Found it in 13 ms |
| Riffles on 416 cards (eight decks) | 16 in-riffles | 30 | Found it in 1 ms |
| The same | **17 in-riffles** | 30 | **Found it in 64 s** |
| Neighbor swaps on 500 wires | `[5, 20]` | 2 | Found it in 2 ms |
| The same | **`[5, 20, 40]`** | 3 | **Found it in 98 s**, in 1.4 GB |

The right answer is that way, within seconds. README.md says that "a short way is found even on a set that's too large to count", and that the search "stops as soon as it has the answer". The same 19 riffles on a larger deck show how little work it needs.

**2. A generous limit can cost gigabytes for a target that's out of reach.** On 1,009 items, take 900 moves, where move k, from 0, sends i to `((k + 2) * i + k * k) % 1009`. Ask a new set for the way to `(0 1)`.

With a limit of 2 it's `:out_of_reach` in 0.03 s and 33 MB. With a limit of a billion, the same answer took 7 s and 4.4 GB. With 2,003 in place of 1,009, and 1,900 moves, a limit of 2 took 0.1 s and 140 MB, and a limit of a billion had passed 12 GB with no answer when I stopped it.

The two limits should cost about the same. The ticket for moves (ea13d99) says that "a generous limit costs nothing extra when the way is short, or the target is out of reach", and README.md allows only a "little search". Few users will have this many moves.

### For the owner to decide
These are documented, so I don't count them as bugs.
- **A name with a blank can be misread without warning.** With the names `id`, `order`, `order id` and `city`, someone who types `(order id city)` to swap two columns gets `(0 3 1)`, which moves three and leaves `order id` alone. It takes a name whose words are all names too. README.md says that such a name "does no harm" unless it moves, and only writing refuses it. Should reading refuse it too, or should there be quoting, as NOTES.md asks?
- **Counting takes memory by the square of the size, even for one move.** One cut of 20,000 cards has a count of 20,000, which took 3 GB. Being told that `(0 1)` is out of reach took 3 GB with a limit of 0, and 6 GB with a billion. `order` and `repeats_to` answer the same questions for a million cards. Is "hundreds of items" the limit that you want here?
- As you've already decided, a size of 2^50 stops the program for lack of memory, and `(5 1,002)` reads as `(5 1 2)`.
