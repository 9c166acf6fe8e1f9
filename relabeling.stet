// Two permutations can be the same shuffle with the positions named differently. Books call them
// conjugate.
part of permutations

// Returns this permutation with each position in its cycles replaced by where `labels` sends that.
pub fn Permutation.relabeled(self, labels: Permutation) -> Permutation fails SizeMismatch {
  claim succeeds == (labels.size() == @size())
  claim if succeeds {
    relabels(labels.destinations, @destinations, result.destinations)
  }

  claim if fails SizeMismatch { expected, found } { expected == @size() and found == labels.size() }

  check_size(@size(), labels.size())
  labels.inverse().then(self).then(labels)
}

// Returns labels that turn this permutation into `target`. There are some exactly when the two have
// the same cycle lengths.
pub fn Permutation.relabeling_to(self, target: Permutation) -> Permutation? {
  claim if result is some(labels) {
    relabels(labels.destinations, @destinations, target.destinations)
  }

  claim if result is none {
    every labels: Permutation {
      not relabels(labels.destinations, @destinations, target.destinations)
    }
  }

  claim (result is not none) == have_same_cycle_lengths(@destinations, target.destinations)

  if target.size() != @size() { return none }
  index = @cycle_index()
  target_index = target.cycle_index()

  // The sizes are equal, so if the target is short of no length, it has none to spare either.
  for length, cycles in index.by_length {
    if cycles.size > target_index.count(length) {
      prove every labels: Permutation {
        if relabels(labels.destinations, @destinations, target.destinations) { false }
      } by {
        relabeling_keeps_count(
          labels.destinations, @destinations, index, target.destinations, target_index, length,
        )
      }

      proof index_counts_cycles(@destinations, index, length)
      proof index_counts_cycles(target.destinations, target_index, length)
      return none
    }
  }

  labels =
    index.places.map(place => target_index.position_at(place.length, place.rank, place.offset))
  proof same_places_relabel(labels, @destinations, index, target.destinations, target_index)
  proof relabeling_keeps_all_counts(labels, @destinations, index, target.destinations, target_index)
  Permutation { destinations: labels }
}

// Whether two permutations have as many items as each other, in all and in cycles of each length.
pub spec fn have_same_cycle_lengths(a: [Int], b: [Int]) -> Bool {
  a.size == b.size
    and every length: Int { items_in_cycles(a, length) == items_in_cycles(b, length) }
}

// Whether `target` moves labels[a] to labels[b] wherever `original` moves a to b.
pub spec fn relabels(labels: [Int], original: [Int], target: [Int]) -> Bool {
  is_rearrangement(labels)
    and original.size == labels.size
    and target.size == labels.size
    and every from, to in original { labels.get(to) == target[labels[from]] }
}
