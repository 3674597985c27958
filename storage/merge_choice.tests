test for_new_messages {
  [9000, 1, 8000, 7000] => [[3, 2, 0]]
}

test "retries get the usual merge only with room to rewrite every run, and then the smallest" {
  sizes: List<Size> = [9000, 1, 8000, 7000]
  enough = room.run_cost(sizes.sum(), 1000)
  expect for_retries(sizes, enough, 1000) == [[3, 2, 0], [1, 3]]
  expect for_retries(sizes, enough - 1, 1000) == [[3, 2], [1, 3]]
}

test choose {
  [5, 5]                      => [0, 1]
  [9000, 10, 12, 11]          => [1, 3, 2]
  [9000, 1, 8000, 7000, 2]    => [3, 2, 0]
  [1_000_000, 10_000, 1, 100] => [2, 3]
  [9000, 1, 8000, 100]        => [2, 0]
  [9000, 1, 500]              => [2, 0]
  [0, 0, 0, 7]                => [0, 1, 2]
}

test choose_small {
  [9000, 1], 0                      => [1, 0]
  [9000, 1, 8000, 7000], 0          => [3, 2]
  [9000, 1, 8000, 2], 0             => [1, 3]
  [900, 1, 800, 700, 950], 8 * 2400 => [3, 2]
  [900, 1, 800, 700, 950], 8 * 2401 => [3, 2, 0]
  [900, 1, 800, 700, 950], 1 << 40  => [3, 2, 0, 4]
}

test two_smallest {
  [5, 5]                => [0, 1]
  [9000, 1, 8000, 7000] => [1, 3]
}

// Returns how many times a byte is rewritten on average, if batches of these sizes are added.
fn average_rewrites(batches: [Size], max_runs: Size) -> F64 {
  var sizes = List<Size>(), rewritten = 0
  for batch in batches {
    if sizes.size == max_runs {
      var merged = 0
      for index in reverse choose(sizes).sorted() { merged += sizes.remove(index) }
      sizes.push(merged)
      rewritten += merged
    }

    sizes.push(batch)
  }

  F64(rewritten) / F64(batches.sum())
}

test "among 100,000 equal batches in 64 runs, a message is rewritten under 4 times on average" {
  expect average_rewrites(List.filled(100_000, Size(1)), 64) < 4.0
}

type FewRuns = Int where 3 <= it <= 10
type BatchSize = Int where 1 <= it <= 100_000
type Pattern = List<BatchSize> where 1 <= it.size <= 5

// Ideally, the runs that are left after a merge would each be `step` times the size of the next. A
// byte would then be rewritten about `step / 2` times in each of them.
test "with few runs, merging costs about what evenly spaced sizes would" (
  max_runs: FewRuns,
  pattern: Pattern,
) {
  set_time_limit(120s)
  batches = List.filled_by(10_000, at => Size(pattern[at % pattern.size]))
  step = (F64(batches.sum()) / F64(try pattern.min())).pow(1.0 / F64(max_runs - 1))
  expect average_rewrites(batches, max_runs) < F64(max_runs) * step / 2.0
}
