// Finds the windows that closed with no set. Over a whole campaign those are its gaps, and over a
// pledge they're what the volunteer missed.
import ./schedule { Run, Schedule, closing }

spec fn is_in_any(runs: [Run], window: Int) -> Bool {
  any run in runs { run.first <= window <= run.last }
}

// The runs are in order, none is empty, and no two could be joined.
spec fn are_apart(runs: [Run]) -> Bool {
  (every run in runs { run.first <= run.last })
    and every at in 1..runs.size { runs[at - 1].last + 1 < runs[at].first }
}

// Returns those of `windows` that have closed and aren't `covered`.
pub fn missed(times: Schedule, now: Moment, windows: Run, covered: Set<Int>) -> List<Run> {
  require windows.first >= 1, windows.last <= times.window_count
  claim every window: Int {
    is_in_any(result, window)
      == (windows.first <= window <= windows.last
        and closing(times, window) <= now.micros()
        and not covered.has(window))
  }

  claim are_apart(result)

  var runs = List<Run>()
  for number in windows.first..min(windows.last, times.closed_by(now)) + 1 {
    invariant are_apart(runs) and every run in runs { run.last < number }

    // The runs so far hold exactly the uncovered windows before this one.
    invariant every window: Int {
      is_in_any(runs, window) == (windows.first <= window < number and not covered.has(window))
    }

    if covered.has(number) { continue }
    if runs.last() is some(run) and run.last == number - 1 {
      runs[runs.size - 1].last = number
    } else {
      runs.push(Run { first: number, last: number })
    }
  }

  runs
}

// Returns at most `count` of the runs, the longest first. Runs of one length keep their order.
pub fn longest(runs: [Run], count: Size) -> List<Run> {
  runs.sorted_by(run => -run.size()).first_items(count)
}
