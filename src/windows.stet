// Shows a campaign's windows, and the sets that fill them.
import json { Json }
import server/db { Page, Tx }
import server/http
import server/verbs { Verbs }
import ./access { Member }
import ./campaigns
import ./coverage
import ./photometry { Measurement }
import ./schedule { Run, WindowCount }

pub fn add_routes(edit router: http.Router<Text>) {
  router.with(coverage.route_limits, group => {
    group.query("GET /campaigns/:id/windows", list_windows)
  })
}

// A missed window can still be filled, by a late upload of what was taken while it was open.
type State = filled | wanted | missed

data CompleteSet { observer_id: Int, measurements: List<Measurement> }

data Window is Json {
  number: Int,
  opens_at: Moment,
  closes_at: Moment,
  state: State,
  sets: List<CompleteSet>,
}

type PageSize = Int where 1 <= it <= 100
data Paging is http.Query { after: WindowCount = 0, limit: PageSize = 100 }

fn list_windows(_: Member, edit tx: Tx, id: Int, paging: Paging) -> Page<Window> {
  campaign = campaigns.find(edit tx, id)
  times = campaign.request.schedule
  shown = Run {
    first: paging.after + 1,
    last: min(paging.after + paging.limit, times.window_count),
  }

  closed = times.closed_by(Clock.now())

  var windows = List<Window>()
  for number in shown.first..=shown.last {
    windows.push(Window {
      number,
      opens_at: times.opens_at(number),
      closes_at: times.closes_at(number),
      state: if number <= closed { :missed } else { :wanted },
      sets: [],
    })
  }

  for observer_id in coverage.observers(edit tx, campaign, shown) {
    for visit, measurements in coverage.sets_of(edit tx, campaign, shown, observer_id) {
      edit window = windows[visit.window - shown.first]
      window.state = :filled
      window.sets.push(CompleteSet { observer_id, measurements })
    }
  }

  Page { items: windows, next: if shown.last < times.window_count { "{shown.last}" } else { none } }
}
