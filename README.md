# permutations
This package lets a Stet program treat a rearrangement, such as a new order of columns, a card shuffle or a change of wiring, as a value called a *permutation*. You can apply one to a list, undo it, combine it with another, repeat it any number of times, or find one that makes it when repeated. If you have several as moves, you can ask what they can reach, and the shortest way there.

The main rules about its answers are [proved](#whats-proved). For example, no item is ever lost, an inverse always restores the list, and a root is refused only if there isn't one. Its speed, its memory and the wording of its messages are [only tested](#whats-only-tested).

## Getting started
Add the package to your project with `stet add PATH/TO/THIS/FOLDER local/permutations`. This program reorders a row to match a new header and puts it back, and then takes a power and a root of a shuffle. The comments show what it prints.

```stet
import local/permutations

fn main() {
  reorder = permutations.between(["id", "name", "city"], ["city", "id", "name"])
  row = reorder.apply(["7", "Ada", "London"])
  Console.print(row.join(" "))  // London 7 Ada
  Console.print(reorder.inverse().apply(row).join(" "))  // 7 Ada London

  shuffle = permutations.parse(7, "(0 1)(2 3)(4 5 6)")
  Console.print("{shuffle.power(1_000_000_000_000)}")  // (4 5 6)

  half = shuffle.root(2)  // This fails with NoRoot if there isn't one.
  Console.print("{half}")  // (0 2 1 3)(4 6 5)
  Console.print("{half.then(half) == shuffle}")  // true
}
```

demo/main.stet is a longer example, with columns, cards and wires. Build it with `stet build demo/main.stet -o tmp/demo`.

## Conventions
- Positions count from 0, in cycle notation too, unless you give them [names](#names). `(0 1 2)` moves the item at 0 to 1, the one at 1 to 2, and the one at 2 to 0.
- `a.then(b)` applies `a` first. Swaps are made from first to last.
- A permutation has a size. Using it with a list or a permutation of another size fails with `SizeMismatch`.
- A size is trusted. One that's too large for memory stops the program, so limit any size that comes from outside before you pass it.
- Cycle notation has no thousands separators. Inside the parentheses a comma always separates two positions, and leading zeros are accepted, so `(5 1,002)` means `(5 1 2)`.
- Permutations can be compared with `==`, and used as keys. They print in cycle notation.

## Calls
These functions build a permutation.

| To build one | From | Fails with |
|-|-|-|
| `identity(size)` | Nothing. It moves no item. | |
| `from_destinations([2, 0, 1])` | Where each item goes. Here item 0 goes last. | `BadPosition` |
| `from_sources([2, 0, 1])` | Where each item comes from. Here item 2 comes first. | `BadPosition` |
| `from_cycles(size, [[0, 1], [2, 4, 3]])` | Cycles that don't overlap. | `BadPosition` |
| `parse(size, "(0 1)(2 4 3)")` | The same, as text. Commas are allowed, but only inside the parentheses. | `BadNotation`, `BadPosition` |
| `parse_named(names, "(id city)")` | The same, with [names](#names) in place of the numbers. | `BadNotation`, `BadWord` |
| `from_swaps(size, [(0, 1), (1, 2)])` | Swaps, which may overlap. | `BadPosition` |
| `between(before, after)` | Two arrangements of the same distinct items. | `SizeMismatch`, `BadArrangement` |

These are its methods.

| On a permutation `p` | Returns |
|-|-|
| `p.apply(items)` | A rearranged copy of the items. |
| `p.then(q)`, `p.inverse()` | `p` followed by `q`, and the permutation that undoes `p`. |
| `p.power(times)` | `p` repeated, or its inverse if `times` is negative. `big_power` takes a `big.Integer`. |
| `p.root(times)` | A permutation whose `power(times)` is `p`. If there's none, it fails with a `NoRoot` that names [one length of cycle at fault](#when-a-root-is-refused). `big_root` takes a `big.Integer`. |
| `p.repeats_to(target)` | The fewest repeats, 0 or more, that make the target, as a `big.Integer`, or none if no number would. |
| `p.order()` | The fewest repeats that bring every item back, as a `big.Integer`. |
| `p.swaps()`, `p.parity()` | The fewest swaps that make `p`, and whether their number is `:even` or `:odd`. |
| `p.cycles()` | The cycles of the positions that move. |
| `p.named_text(names)` | Its cycle notation, with [names](#names) in place of the numbers. It can fail with `SizeMismatch` or `BadName`. |
| `p.cycle_of(position)` | The cycle that starts there. It panics if the position is out of range. |
| `p.cycle_lengths()` | The lengths, longest first, with a 1 for each position that doesn't move. |
| `p.relabeled(labels)` | `p` with each position in its cycles renamed by `labels`. |
| `p.relabeling_to(q)` | Labels that turn `p` into `q`, or none if their cycle lengths differ. |
| `p.size()`, `p.destinations`, `p.sources()` | Its size, and its positions in either form. |

## When a root is refused
A `NoRoot` has the `length` of some cycles that rule the root out, their `count`, and `multiple_of`, which says how many would be enough. With the same exponent, cycles of that length rule out a root exactly when their count isn't a multiple of it. It names only one length, though others may be at fault too.

`multiple_of` is the largest divisor of the exponent, taken without its sign, whose prime factors all divide the length. So an 8th root needs the swaps to number a multiple of 8, however many there are now, and a 20th root needs a multiple of 4 cycles of length 6.

It's an `Int?`, and is none if the exponent is 0 or that divisor is too large for an Int. Then no permutation with a cycle of that length has such a root, and the message ends "and would have to be 0".

## Names
To write or read cycle notation with your own names, pass a list with one for each position, beginning with position 0. A permutation doesn't keep them.

```stet
import local/permutations

fn main() {
  pins: List<Text> = ["TX+", "TX-", "RX+", "p4", "p5", "RX-", "p7", "p8"]
  crossover = permutations.parse_named(pins, "(RX-, TX-) (RX+, TX+)")
  Console.print("{crossover}")  // (0 2)(1 5)
  Console.print(crossover.named_text(pins))  // (TX+ RX+)(TX- RX-)

  from_one: List<Text> = ["1", "2", "3", "4"]
  turn = permutations.parse_named(from_one, "(1 2 3 4)")
  Console.print(turn.power(2).named_text(from_one))  // (1 3)(2 4)
}
```

- Cycles start and are ordered by position, and not by name.
- A word is any run of characters other than parentheses, commas and blanks (space, tab, CR and LF). It has to match a name exactly, so `ID` isn't `id`, and `01` isn't `1`.
- **There's no quoting.** A name such as `first name`, an empty one, or one that two positions share wouldn't read back, so `named_text` refuses it if its position moves. To move such a column, pass a name like `first_name` instead.
- **A blank always separates words, so a name with one can be misread without warning.** With the names `id`, `order`, `order id` and `city`, the text `(order id city)` doesn't swap `order id` and `city`. It moves the three columns `order`, `id` and `city`, as `(0 3 1)`, and leaves `order id` alone.

| Failure | When |
|-|-|
| `BadWord.unknown(word)` | A word of the text isn't one of the names. |
| `BadWord.used_twice(word)` | The text has already used that name. |
| `BadWord.ambiguous(word)` | A word of the text is the name of more than one position. |
| `BadName.not_a_word(position)` | A position moves, and its name is empty or has a blank, a comma or a parenthesis. |
| `BadName.not_unique(position)` | A position moves, and another has the same name. |

Reading refuses `BadNotation` before any word, and then the first word at fault. Writing refuses a `SizeMismatch` before any name, and then the lowest position at fault.

## Sets of moves
A `MoveSet` has some permutations of one size, numbered from 0 in the order given. Any move may be made any number of times, in any order. Undoing one isn't a move, unless you list its inverse too. A *way* is a list of move numbers.

```stet
import local/permutations

fn main() {
  out_riffle = permutations.from_sources(List.filled_by(52, i => i / 2 + i % 2 * 26))
  in_riffle = permutations.from_sources(List.filled_by(52, i => i / 2 + (i + 1) % 2 * 26))
  var riffles = permutations.MoveSet(52, [out_riffle, in_riffle])

  Console.print("{riffles.count()}")  // 27064431817106664380040216576000000
  Console.print("{riffles.can_reach(permutations.parse(52, "(0 1)"))}")  // false
  if riffles.route(0, 13) is some(way) { Console.print("{way}") }  // [1, 1, 0, 1]

  reversed = permutations.from_sources(List.filled_by(52, i => 51 - i))
  match riffles.shortest_way(reversed, 30) {
    :found(way) => Console.print("{way.size} riffles")  // 26 riffles
    :too_far => Console.print("more than 30 riffles")
    :out_of_reach => Console.print("never")
  }
}
```

| Call | Returns | Fails with |
|-|-|-|
| `MoveSet(size, moves)` | The set. Its `size` and `moves` can be read back. | `SizeMismatch` |
| `set.play(way)` | The permutation that those moves make, from first to last. | `BadMove`, with the `number` |
| `set.count()` | How many different permutations can be made, including the identity, as a `big.Integer`. | |
| `set.can_reach(target)` | Whether any number of moves would make the target. | `SizeMismatch` |
| `set.shortest_way(target, limit)` | `:found(way)` if the shortest way has at most `limit` moves, `:too_far` if it has more, or `:out_of_reach` if there's none. It panics if the limit is negative. | `SizeMismatch` |
| `set.route(from, to)` | The shortest way that brings the item at `from` to `to`, whatever happens to the rest, or none if no way would. | `BadPosition` |

- Among equally short ways, you get the first in dictionary order.
- Keep the set in a `var`, and pass it on with `edit`. Its moves never change.
- **Count and reach are for hundreds of items, and not for millions.** A route or a [short way](#which-ways-are-short) needs neither, and is found on much larger sets. [Time and memory](#time-and-memory) has the details.
- **A set remembers what its moves can make,** once `count`, `can_reach` or `shortest_way` has had to work that out. After that, counts, reach and `:out_of_reach` are quick.
- **It doesn't remember ways, routes or searches.** Each shortest way is searched for from the start, and takes about as long as the first did, apart from any counting. Keep an answer if you'll need it again.
- **Playing takes time by the size times the number of moves in the way.** So a long route can take far longer to play than to find.
- **The limit is trusted, as a size is.** A long search can outgrow memory, which stops the program, so cap any limit that comes from outside before you pass it. Each 2 added to the limit can multiply the time and the memory by the number of moves.
- **If few of the items move, ask `can_reach` before `shortest_way`.** Otherwise a generous limit can make the first answer of `:out_of_reach` cost far more than it needs to, since the search's [head start](#which-ways-are-short) goes by all the items.

## What's proved
The compiler proves each of these rules for every input, within [the limits below](#where-the-proofs-stop).

**Building and applying**
- A permutation never loses an item or repeats one. A list of positions is accepted exactly when it has each position once.
- `from_cycles` succeeds exactly when its positions are in range and none is given twice. Its answer moves the items round each cycle as written, and moves no others.
- `between` succeeds exactly for two arrangements of the same distinct items, and its answer turns the first into the second.
- Applying a permutation and then its inverse restores any list of its size, and `a.then(b)` has the effect of `a` followed by `b`.

**Powers and roots**
- A power is the same as repeating the permutation one time after another, for an exponent of any size or sign.
- The order is the fewest repeats, above 0, that bring every item back.
- `repeats_to` gives the fewest repeats that make the target, and gives none only if no number would.
- A root that's returned, raised to its power, is exactly the original. A root is refused only if no permutation at all would do.
- A `NoRoot` is true: the permutation has exactly `count` cycles of that `length`, and they rule the root out.
- Its `multiple_of` follows [the rule above](#when-a-root-is-refused), and is both needed and enough. With the same exponent, cycles of that length rule out a root exactly when their count isn't a multiple of it. If it's none, any such cycle does.

**Cycles, swaps and relabelings**
- A permutation's cycles rebuild it. Each has at least two positions and starts at its lowest, and they're in order of their starts.
- `cycle_lengths` has one entry for each cycle, longest first.
- A permutation's swaps rebuild it, and no fewer would do. Any swaps that make it have its parity, not counting those of a position with itself.
- A relabeling that's returned turns the one permutation into the other. You get one exactly when the two have the same `cycle_lengths`, and otherwise there isn't one.

**Cycle notation and names**
- A permutation prints as its cycles, and that text parses as the same permutation.
- `named_text` writes those cycles with names in place of the numbers, and `parse_named` reads them back, with the same names, as the same permutation. The names `0`, `1`, `2` and so on give exactly the text that you get without names.
- `named_text` is refused exactly when the list has another size, or a position that moves has a name that isn't one word or that another position shares.
- `parse` and `parse_named` follow the cycles as written. They refuse malformed text, before any other fault, at the byte where it goes wrong.
- Otherwise `parse` refuses only a position that's out of range or given twice. `parse_named` refuses only a word that isn't the name of exactly one position, or is used twice, and names the first such word.

**Sets of moves**
- A set is made exactly when its moves all have its size, and no question changes them. `play` accepts exactly the numbers of its moves, and makes those moves from first to last.
- The count is exactly the number of different permutations that the moves can make, and `can_reach` is true exactly when they can make the target. What the set remembers never changes an answer.
- A way that's found makes the target and is within the limit. No way is shorter, and none as short comes before it in dictionary order.
- A way that's [short](#which-ways-are-short) is found without counting the set, whatever limit allows it. On more than 5,000 items, this leaves out what the head start gains from the positions that an item can get to.
- A target that's too far can be made, but not within the limit. One that's out of reach can't be made at all.
- A route brings the item there, and no shorter way does, nor one as short that comes before it. You get none only if no way would do.

**Refusals and panics**
- `repeats_to`, `can_reach` and `shortest_way` are refused exactly when the target has another size, and `route` exactly when a position is out of range.
- The position, word or move number that a failure names really has that fault, and a `SizeMismatch` has the two sizes.
- Printing a permutation, and every call in the tables above, finish without a panic, given enough memory and stack. The exceptions are a bad position for `cycle_of`, and a negative limit.

## Where the proofs stop
- `apply` and `between` take lists of many types, but the rules about them are proved for lists of Text. The tests also try other types, such as floats and records.
- The proofs rely on the claims of `big` and of Stet's standard library.
- Whether text is malformed, and at which byte, is defined by grammar.stet, which the proofs take as right. The tests also compare `parse` and `parse_named` with separately written readers.
- Nothing is proved about seconds or bytes, so a call that's proved to finish may still take too long.

## What's checked as it runs
`cycle_of` panics if its position is out of range, and `shortest_way` if its limit is negative. No rule above depends on a call checking its own answer. `repeats_to` does compare one power with the target, but it's proved that no other power could match.

## What's only tested
These rules have tests, but no proof.

- Each failure has the right message. When there are several faults, the same one is always named, which is proved only for `parse_named`.
- When several roots or relabelings would do, the same one is always chosen.
- Permutations work as keys.
- Each call that builds or uses a permutation is quick on 200,000 items. Powers, roots and refusals still are with an exponent of over a million digits.
- `between`, names, repeats, routes, counts, reach and shortest ways are quick at the sizes in test/full_size.stet.
- The search keeps only the ways of up to half the length or the limit, and no limit adds more memory than the head start for a target that's out of reach. Both are tested on random sets, and at full size with up to 8,128 and 1,900 moves. The bound on the time that a limit adds is only tested loosely.
- Asking `can_reach` first avoids the head start.
- The head start is raised for a huge deck's positions, and one move past an odd limit is too far without counting.

The tests also compare with slow models on every permutation of up to five or six items, and use random ones of up to 255. Repeats are compared for every shuffle and target of up to five items, and counts, reach, ways and routes for random sets of up to three moves on up to five. `parse` is given every text of up to six characters from a set of seven, and `parse_named` every text of up to seven from a set of six, as well as random and damaged text. Every permutation of up to four items is written with every list from a set of seven names, some of which can't be written.

## Time and memory
The times here were measured by hand on one core, and only show what to expect. A permutation of n items takes about 8 × n + 100 bytes.

### Calls on a permutation
Time and memory grow in proportion to the size. A power or a root of ten million randomly shuffled items takes two to three seconds, and `repeats_to` on a million takes about 0.3 s.

A huge exponent adds little, since it's divided for each different cycle length and not for each item. On ten million items with 4,472 different lengths, a power or a root with an exponent of a million digits takes under two seconds.

Writing a random shuffle with a million names and reading it back takes about 0.6 s. Each call goes through all the names, however few of them the text has.

### Routes and playing
A route is cheap. With two moves on a million items, it takes up to about 0.2 s, whether it has 20 moves or a million. Playing one can be far slower: a route of 99,998 moves on 100,000 items takes about 8 s to play.

### Count and reach
The first call of `count` or `can_reach` works out all that the moves can make, which this page calls *counting* the set. That usually keeps at least one permutation for each position that an item can get to, and up to about half the size squared of them.

Counting a few moves on 100 items takes under a second. Counting `(0 1)` and `(0 1 2 …)` takes about 4 s on 200 items, and 25 s on 300. Later questions are quick, and a thousand about reach on 100 items take about 0.02 s.

### Shortest ways
The search tries each length in turn, and stops as soon as it has the answer. So a limit costs nothing extra for being longer than the way.

The search keeps what every way of up to half the length makes, with the half rounded down. If it finds no way, that length is the limit. An odd length keeps no more than the even one below it, but tries every move with each permutation that's kept, so it takes longer.

| Question, on a new set | Time | Memory |
|-|-|-|
| A way of 22 riffles on 1,000 cards | 0.05 s | 35 MB |
| A way of 12 riffles on a million cards | 4 s | 1.05 GB |
| Too far for the riffles on 52 cards, with a limit of 30 | 0.06 s | 33 MB |
| The same with a limit of 40 | 1.7 s | 0.95 GB |
| The same with a limit of 46 | 14 s | 7.3 GB |
| With all 8,128 swaps of 128 items, the way to `(0 1)(2 3)(4 5)` | 0.8 s | 36 MB |
| The same for the last three swaps that don't overlap, which the search meets last | 18 s | 36 MB |

### Which ways are short
`shortest_way` has to count the set before it can say that a target is out of reach, or that one it hasn't met is too far. But counting can take minutes on 400 items, and a target that's near doesn't need it. So on a set that hasn't been counted, the search gets a *head start*, which is a number of permutations that it may keep. It waits for the count only if that isn't enough.

**With m moves on n items, the head start is (m + 4) × n permutations, or 50,000,000 / n if that's fewer.** The second number keeps it to about 400 MB. On a very large set it's raised, if need be, to m + 1, or to twice the most positions that any one item can get to.

The ways of up to k moves number 1 + m + m² + … + mᵏ. **A way is short if both of these hold:**
- The ways of up to half its length, rounded down, number at most the head start.
- The ways of up to half its length, rounded up, number at most four times the head start.

A short way is found without counting the set, whatever limit allows it. So is a longer one, if enough of those ways make the same permutations. Any other way within the limit is still found, but the count comes first.

| Set | Head start | Its memory | Longest short way |
|-|-|-|-|
| Two moves on 52 items | 312 | 0.2 MB | 15 moves |
| Two moves on 416 items | 2,496 | 9 MB | 21 moves |
| Two moves on 1,000 items | 6,000 | 49 MB | 23 moves |
| The 499 swaps of neighbors on 500 items | 100,000 | 410 MB | 3 moves |
| 900 moves on 1,009 items | 49,554 | 405 MB | 2 moves |
| Any two moves on a million items | At least 50 | At least 400 MB | At least 9 moves |

The riffles can take a card anywhere, so on a million cards their head start is 2,000,000, and memory runs out before the ways stop being short.

If the limit is odd and a way of one more move would be short, the search also looks for that, so that it can say `:too_far` without counting. For that it keeps some 50 bytes for each longer half, and not its permutation.

### The most that a limit can add
For a target that's out of reach, a limit adds at most the memory of the head start, and the time to make twenty times as many permutations. That search is dropped before the count begins, so the two never take memory at once.

On up to 5,000 items that memory is at most about 400 MB, unless the moves themselves take about as much, and the time has been under a second in every case measured. On more items, the head start can be up to 2 × n permutations.

Items that no move touches count toward the head start too. With two moves on 12 of 2,000 items, a limit of a billion makes the first `:out_of_reach` take 0.3 s and 160 MB. Asking `can_reach` first avoids that cost when few of the items move, since such a set is quick to count. The two questions then take about 0.005 s and under 20 MB.

## Working on the package
permutations.stet is the module that callers import, and lists its parts. Each part begins by saying what it's for. grammar.stet and ways.stet define terms for the claims, and stay separate from the code that they check. proved.stet states the laws about several calls, and proofs/ has the lemmas. NOTES.md has the rules that must always hold.

tests/ has the ordinary tests, which run in simulated time. test/ is where Stet looks for scripts, and has full_size.stet, which checks real time and memory on the largest inputs. To check a change, run `stet prove --thorough` and then `stet test --thorough --scripts`.
