// Finds the runs among the moments of a loop. `is_close` says whether each moment is close to the
// next, and the moment after the last is the first.

// It begins at the moment `first`, and takes in the next `gaps`, which may be past the loop's end.
pub data Run { first: Int, gaps: Int }

// Which moment this is, if it's counted on into the next loop.
pub fn wrapped(moment: Int, count: Size) -> Int {
  if moment < count { moment } else { moment - count }
}

// A run goes on for as long as it can, both ways. One that fills the loop begins at the start.
spec fn is_run(run: Run, is_close: [Bool]) -> Bool {
  (count, last) = (is_close.size, run.first + run.gaps)
  if not (0 <= run.first < count and 1 <= run.gaps <= count) { return false }
  if not are_all_close(is_close, run.first, last) { return false }
  if run.gaps == count { return run.first == 0 }
  not is_close[if run.first == 0 { count - 1 } else { run.first - 1 }]
    and not is_close[if last < count { last } else { last - count }]
}

spec fn are_all_close(is_close: [Bool], first: Int, last: Int) -> Bool {
  every at, close in is_close {
    if first <= at < last or at + is_close.size < last { close }
  }
}

// Returns every run once, in order, and nothing else.
pub fn find_runs(is_close: [Bool]) -> List<Run> {
  claim every run in result { is_run(run, is_close) }
  claim every run: Run {
    if is_run(run, is_close) { result.has(run) }
  }

  claim every later in 1..result.size { result[later - 1].first < result[later].first }
  claim never panics

  count = is_close.size
  if count > 0 and is_close.all(close => close) { return [Run { first: 0, gaps: count }] }
  var runs = List<Run>()
  for first, close in is_close {
    // The runs so far are just those that begin before this moment.
    invariant every run in runs { is_run(run, is_close) and run.first < first }
    invariant every run: Run {
      if is_run(run, is_close) and run.first < first { runs.has(run) }
    }

    if not close or is_close[wrapped(first + count - 1, count)] { continue }
    var gaps = 1
    while is_close[wrapped(first + gaps, count)] {
      invariant 1 <= gaps < count and are_all_close(is_close, first, first + gaps)

      gaps += 1
    }

    runs.push(Run { first, gaps })
  }

  runs
}

expect find_runs([]).is_empty()
expect find_runs([true, true]) == [Run { first: 0, gaps: 2 }]

expect find_runs([true, false, true, false, true])
  == [Run { first: 2, gaps: 1 }, Run { first: 4, gaps: 2 }]
