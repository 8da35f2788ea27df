// Finds the windows that closed with no set. Over a whole campaign those are its gaps, and over a
// pledge they're what the volunteer missed.
import ./schedule { Run, Schedule, closing }

pub spec fn is_in_any(runs: [Run], window: Int) -> Bool {
  any run in runs { run.first <= window <= run.last }
}

// The runs are in order, none is empty, and no two could be joined.
pub spec fn are_apart(runs: [Run]) -> Bool {
  (every run in runs { run.first <= run.last })
    and every at in 1..runs.size { runs[at - 1].last + 1 < runs[at].first }
}

// Returns those of `windows` that have closed and aren't `covered`.
pub fn missed(times: Schedule, now: Moment, windows: Run, covered: Set<Int>) -> List<Run> {
  require windows.first >= 1, windows.last <= times.window_count
  claim every window: Int {
    is_in_any(result, window)
      == (windows.first <= window <= windows.last
        and closing(times, window) <= now.micros()
        and not covered.has(window))
  }

  claim are_apart(result)
  claim result.sum(length)
    == range_list(windows.first, min(windows.last, times.closed_by(now)) + 1)
      .count(window => not covered.has(window))

  var runs = List<Run>()
  for number in windows.first..min(windows.last, times.closed_by(now)) + 1 {
    invariant are_apart(runs) and every run in runs { run.last < number }
    invariant runs.sum(length)
      == range_list(windows.first, number).count(window => not covered.has(window))

    // The runs so far hold exactly the uncovered windows before this one.
    invariant every window: Int {
      is_in_any(runs, window) == (windows.first <= window < number and not covered.has(window))
    }

    if covered.has(number) { continue }
    if runs.last() is some(run) and run.last == number - 1 {
      runs[runs.size - 1].last = number
    } else {
      runs.push(Run { first: number, last: number })
    }
  }

  runs
}

// The windows on either side of a run are in no run.
pub proof fn cannot_grow(runs: [Run]) {
  require are_apart(runs)
  claim every run in runs {
    not is_in_any(runs, run.first - 1) and not is_in_any(runs, run.last + 1)
  }
}

// So windows that follow one another, and are all in runs, are in the same one.
pub proof fn fits_in_one(runs: [Run], part: Run) {
  require are_apart(runs), part.first <= part.last
  require every window in part.first..=part.last { is_in_any(runs, window) }
  claim any run in runs { run.first <= part.first and part.last <= run.last }

  cannot_grow(runs)
}

spec fn length(run: Run) -> Int { max(run.last - run.first + 1, 0) }

// Returns at most `count` of the runs, the longest first. Runs of one length keep their order.
pub fn longest(runs: [Run], count: Size) -> List<Run> {
  claim result.size == min(count, runs.size)
  claim every run in result { runs.has(run) }
  claim every run in result { result.count_of(run) <= runs.count_of(run) }
  claim every at in 1..result.size { length(result[at - 1]) >= length(result[at]) }

  // A run is only left out if all that are shown are at least as long.
  claim every run in runs {
    result.has(run) or every shown in result { length(shown) >= length(run) }
  }

  runs.sorted_by(run => -run.size()).first_items(count)
}

// So no gap is shown twice.
pub proof fn longest_differ(runs: [Run], count: Size, one: Int, other: Int) {
  require are_apart(runs)
  claim if 0 <= one < other < longest(runs, count).size {
    longest(runs, count)[one].first != longest(runs, count)[other].first
  }

  shown = longest(runs, count)
  if 0 <= one < other < shown.size { start_once(runs, shown[one]) }
}

proof fn start_once(runs: [Run], run: Run) {
  require are_apart(runs)
  claim runs.count_of(run) <= 1
  claim every later in 0..runs.size {
    every earlier in 0..later { runs[earlier].first < runs[later].first }
  }

  if runs.size > 0 { start_once(runs[..runs.size - 1], run) }
}
