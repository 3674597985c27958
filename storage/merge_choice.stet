// Chooses which runs to merge, given what's left to read in each. The outbox is given a list of
// merges, best first, and makes the first that it has room for.
import ./room

// The indexes of the runs to merge.
pub type Merge = List<Size>

// Runs count as similar if the largest is at most this many times the smallest.
const similar_size_ratio = 8

// A small merge takes up to one part in this many of the spare room. A run keeps the room of the
// messages that it has given until it's merged again, so runs that grew too long for that would
// leave none for a long series of retries.
const small_merge_share = 8

// New messages get the usual merge or none. Small merges cost more in the long run, and tend to
// leave none that a retry has room for.
pub fn for_new_messages(sizes: [Size]) -> List<Merge> {
  require sizes.size >= 2
  claim every chosen in result { chosen.size >= 2 }

  [choose(sizes)]
}

// Retries only get the usual merge if `spare` is enough to rewrite every run. They fall back on the
// smallest merge that there is.
pub fn for_retries(sizes: [Size], spare: Int, block_size: Size) -> List<Merge> {
  require sizes.size >= 2
  claim every chosen in result { chosen.size >= 2 }

  is_roomy = spare >= room.run_cost(sizes.sum(), block_size)
  [if is_roomy { choose(sizes) } else { choose_small(sizes, spare) }, two_smallest(sizes)]
}

// Returns the usual merge. That's the largest group of similar runs, or the two that are closest in
// size if no three are similar. Merging the smallest few would instead rewrite a long run again and
// again to add a little to it.
fn choose(sizes: [Size]) -> Merge {
  require sizes.size >= 2
  claim result.size >= 2

  by_size = indexes_by_size(sizes)
  closest = closest_pair(by_size.map(index => sizes[index]))
  var best_start = closest, best_end = closest + 2, start = 0
  for last, index in by_size {
    while sizes[index] > sizes[by_size[start]] * similar_size_ratio { start += 1 }
    if last + 1 - start > best_end - best_start { (best_start, best_end) = (start, last + 1) }
  }

  copy by_size[best_start..best_end]
}

// Chooses in the same way for a disk with this little to spare, from just the smallest runs. It
// looks at three or more, since the smallest two may be a short run and a long one every time.
fn choose_small(sizes: [Size], spare: Int) -> Merge {
  require sizes.size >= 2
  claim result.size >= 2

  var smallest = List<Size>(), total = 0
  for index in indexes_by_size(sizes) {
    total += sizes[index]
    if total > spare / small_merge_share and smallest.size >= 3 { break }
    smallest.push(index)
  }

  choose(smallest.map(index => sizes[index])).map(at => smallest[at])
}

// Returns the merge that takes the least room.
fn two_smallest(sizes: [Size]) -> Merge {
  require sizes.size >= 2
  claim result.size == 2

  copy indexes_by_size(sizes)[..2]
}

fn indexes_by_size(sizes: [Size]) -> List<Size> {
  List.filled_by(sizes.size, index => Size(index)).sorted_by(index => sizes[index])
}

// Returns where the two neighbors with the least ratio start.
fn closest_pair(ascending: [Size]) -> Size {
  require ascending.size >= 2
  claim result + 2 <= ascending.size

  ratios =
    List.filled_by(ascending.size - 1, at => F64(ascending[at + 1]) / F64(max(ascending[at], 1)))
  ratios.find_min_by(ratio => ratio) else panic("two sizes have a ratio")
}
