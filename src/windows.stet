// Shows a campaign's windows, and the sets that fill them.
import json { Json }
import server/db { Page, Tx }
import server/http
import server/verbs { Verbs }
import ./access { Member }
import ./campaigns
import ./coverage
import ./matching { Visit }
import ./photometry { Measurement }
import ./schedule { Run, Schedule, WindowCount, closing, opening }

pub fn add_routes(edit router: access.Router) {
  router.with(coverage.route_limits, group => {
    group.query("GET /campaigns/:id/windows", list_windows)
  })
}

// A missed window can still be filled, by a late upload of what was taken in it or its grace.
type State = filled | wanted | missed

data CompleteSet { observer_id: Int, measurements: List<Measurement> }

data Window is Json {
  number: Int,
  opens_at: Moment,
  closes_at: Moment,
  state: State,
  sets: List<CompleteSet>,
}

type PageSize = Int where 1 <= it <= 100
data Paging is http.Query { after: WindowCount = 0, limit: PageSize = 100 }

fn list_windows(_: Member, edit tx: Tx, id: Int, paging: Paging) -> Page<Window> {
  campaign = campaigns.find(edit tx, id)
  times = campaign.request.schedule
  shown = Run {
    first: paging.after + 1,
    last: min(paging.after + paging.limit, times.window_count),
  }

  sets = coverage.all_sets(edit tx, campaign, shown)
  Page {
    items: describe(times, Clock.now(), shown, sets),
    next: if shown.last < times.window_count { "{shown.last}" } else { none },
  }
}

// `sets` are the complete sets in the windows that are shown.
fn describe(
  times: Schedule,
  now: Moment,
  shown: Run,
  sets: Map<Visit, List<Measurement>>,
) -> List<Window> {
  require shown.first >= 1, shown.last <= times.window_count
  claim result.size == max(shown.last - shown.first + 1, 0)
  claim every at, window in result {
    window.number == shown.first + at
      and window.opens_at.micros() == opening(times, window.number)
      and window.closes_at.micros() == closing(times, window.number)
  }

  // A window is filled if anyone has a set in it. Otherwise it's wanted until it closes.
  claim every window in result {
    (window.state == :filled) == any visit, _ in sets { visit.window == window.number }
  }

  claim every window in result {
    window.state == :filled
      or (window.state == :missed) == (closing(times, window.number) <= now.micros())
  }

  // Each set is shown in its own window, under its own observer's name, and nowhere else.
  claim every visit, measurements in sets {
    any window in result {
      window.number == visit.window
        and window.sets.has(CompleteSet { observer_id: visit.observer_id, measurements })
    }
  }

  claim every window in result {
    every it in window.sets {
      sets.get(Visit { window: window.number, observer_id: it.observer_id }) == it.measurements
    }
  }

  closed = times.closed_by(now)
  var windows = List<Window>()
  for number in shown.first..=shown.last {
    windows.push(Window {
      number,
      opens_at: times.opens_at(number),
      closes_at: times.closes_at(number),
      state: if number <= closed { :missed } else { :wanted },
      sets: [],
    })
  }

  for visit, measurements in sets {
    edit window = windows[visit.window - shown.first]
    window.state = :filled
    window.sets.push(CompleteSet { observer_id: visit.observer_id, measurements })
  }

  windows
}
