# Reviews

## 2027-01-07, at 3b30b75
I found no wrong answer, and two bugs in the time and memory of `shortest_way`.

### What I tried
All of it went through a separate program that imports the package.
- About 150,000 calls, compared with models in Python: ways, routes, counts and reach on up to 7 items, with ties, repeated moves and limits at the edge; powers, roots, refusals, orders, repeats, parity and relabelings on up to 59 items, with exponents of 0, around ±2^63 and far beyond; and writing and reading with odd names (Unicode spaces, NUL, numerals, empty and shared ones) and damaged text. All agreed.
- A million names, with long common prefixes or all the same, a word of 10 MB, and exponents of about a million digits on a million items. Each took under a second.
- Counts on 100 items for a dozen kinds of moves, from two random ones to all 4,950 swaps. Each took under half a second.
- README.md's examples, permutations as keys, and forging a permutation from outside, which doesn't compile.
- `shortest_way` with one argument changed at a time, which found the bugs.

### Bugs
**1. A short way can take minutes, when one that's a move shorter takes milliseconds.** Each set is new, and each target is `set.play(way)`. The riffles are README.md's, with the in-riffle as move 1. With neighbor swaps, move i is `(i i+1)`, for every i.

| Set | Way | Limit | What `shortest_way` did |
|-|-|-|-|
| Riffles on 1,000 cards | 18 in-riffles | 18 | Found it in 6 ms |
| The same | **19 in-riffles** | 19 | **No answer in 400 s**, when I stopped it |
| Riffles on 1,026 cards | 19 in-riffles | 19 | Found it in 13 ms |
| Riffles on 416 cards (eight decks) | 16 in-riffles | 30 | Found it in 1 ms |
| The same | **17 in-riffles** | 30 | **Found it in 64 s** |
| Neighbor swaps on 500 wires | `[5, 20]` | 2 | Found it in 2 ms |
| The same | **`[5, 20, 40]`** | 3 | **Found it in 98 s**, in 1.4 GB |

The right answer is that way, within seconds. README.md says that "a short way is found even on a set that's too large to count", and that the search "stops as soon as it has the answer". The same 19 riffles on a larger deck show how little work it needs.

**2. A generous limit can cost gigabytes for a target that's out of reach.** On 1,009 items, take 900 moves, where move k, from 0, sends i to `((k + 2) * i + k * k) % 1009`. Ask a new set for the way to `(0 1)`.

With a limit of 2 it's `:out_of_reach` in 0.03 s and 33 MB. With a limit of a billion, the same answer took 7 s and 4.4 GB. With 2,003 in place of 1,009, and 1,900 moves, a limit of 2 took 0.1 s and 140 MB, and a limit of a billion had passed 12 GB with no answer when I stopped it.

The two limits should cost about the same. The ticket for moves (ea13d99) says that "a generous limit costs nothing extra when the way is short, or the target is out of reach", and README.md allows only a "little search". Few users will have this many moves.

### For the owner to decide
These are documented, so I don't count them as bugs.
- **A name with a blank can be misread without warning.** With the names `id`, `order`, `order id` and `city`, someone who types `(order id city)` to swap two columns gets `(0 3 1)`, which moves three and leaves `order id` alone. It takes a name whose words are all names too. README.md says that such a name "does no harm" unless it moves, and only writing refuses it. Should reading refuse it too, or should there be quoting, as NOTES.md asks?
- **Counting takes memory by the square of the size, even for one move.** One cut of 20,000 cards has a count of 20,000, which took 3 GB. Being told that `(0 1)` is out of reach took 3 GB with a limit of 0, and 6 GB with a billion. `order` and `repeats_to` answer the same questions for a million cards. Is "hundreds of items" the limit that you want here?
- As you've already decided, a size of 2^50 stops the program for lack of memory, and `(5 1,002)` reads as `(5 1 2)`.

## 2027-01-07, at 7d8ba71
I found no wrong answer, and two more bugs in the cost of `shortest_way`, the second of them minor. The code hasn't changed since the review above, so its two bugs are still open.

### What I tried
I looked where the review above didn't, again through a separate program that added the package with `stet add`.
- 73,200 questions about 600 sets of up to 60 items: moves that keep blocks together, several separate decks, affine maps, riffles and short cycles. Each was asked of a new set, and in random order of one that was kept. Counts and reach agreed with SymPy, and ways and routes with a plain search.
- Counts of 26 kinds or orders of moves, which took under a second on 100 items and up to 17 s on 200. Rubik's cubes from 2×2×2 to 10×10×10, the last with 600 items in 34 s, and 400 separate swaps.
- `between` and `apply` on up to a million items that might hash badly, such as shifted Ints, pairs, records, big numbers, lists and permutations. Each took under a second. An order of 6,900 digits on 14 million items, with its repeats and a root.
- JavaScript and Wasm builds, with numbers beyond 2^53, and counts on up to 300 items, which didn't run out of stack.
- `stet release` of the package and of the caller, and `stet prove deps` in the caller. All passed.
- Short ways among many moves, and asking one set again and again, which found the bugs.

### Bugs
**1. A way of three moves, with a limit of 3, can take over 15 GB on 128 items.** The moves are all the swaps of two positions, in dictionary order: `(0 1)`, `(0 2)` and so on, and then `(1 2)`. That's 4,950 moves on 100 items, and 8,128 on 128.

| Items | Target | Limit | What `shortest_way` did |
|-|-|-|-|
| 100 | `(0 1)(2 3)` | 3 | Found `[0, 197]` in 6 ms |
| 100 | **`(0 1)(2 3)(4 5)`** | 3 | **Found `[0, 197, 390]` in 19 to 27 s, in 10 GB** |
| 128 | `(0 1)(2 3)` | 3 | Found `[0, 253]` in 11 ms, and the program took 44 MB |
| 128 | **`(0 1)(2 3)(4 5)`** | 3 | **Had no answer at 15 GB**, when I stopped it |

The right answer to the last is `[0, 253, 502]`, within seconds and in little memory. README.md says that the search "keeps what every way of up to half the length makes, and stops as soon as it has the answer". The ways of up to half of 3 are the 8,128 moves themselves, which take 8 MB. It warns only of "a long search", and says to cap the limit, but a caller who caps it at 3 can still run out of memory.

This isn't the first bug above. These sets are counted in about a second or less, and I asked for the count first. On 100 items, a new set did the same.

**2. A kept set is as slow for each later way as for the first.** README.md says that `count`, `can_reach` and `shortest_way` remember what the moves can make, "so only the first answer is slow". Keep the riffles on 52 cards in one `var`, ask for the count, and then ask three times for the way to `(0 51)` with a limit of 44. It was `:too_far` in 6.2 s, 7.6 s and 7.5 s. A hundred targets that were each made by 40 random riffles, with a limit of 40, took 159 s: 1.5 s for the first, and 1.8 s for the last.

By that sentence, the later answers should be quick. The ticket for moves (ea13d99) promises that only for reach, so it may be the sentence that's wrong.

### For the owner to decide
- **Playing a long route is far slower than finding it.** With `(0 1)` and `(0 1 2 …)` on 100,000 items, the route from 2 to 0 took 18 ms, and playing its 99,998 moves took 11 s. The time grows with the size times the length, so README.md's route of a million moves would take about 20 minutes to play. README.md gives no cost for `play`. Should it?
- **A caller can't print a `ShortestWay`.** `"{set.shortest_way(target, 3)}"` doesn't compile, though a permutation, a parity and a route's way all print. The caller has to `match` it. Should it print too?
