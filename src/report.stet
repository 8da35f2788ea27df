// The coordinators' report on a campaign: its unmet pledges, its longest gaps and whom to credit.
import json { Json }
import server/db { Tx }
import server/http
import server/verbs { Verbs }
import ./access { Coordinator }
import ./accounts
import ./campaigns
import ./coverage
import ./gaps
import ./pledges { Pledge }
import ./schedule { Run, Schedule }

const gaps_shown = 10

pub fn add_routes(edit router: http.Router<Text>) {
  router.with(coverage.route_limits, group => group.query("GET /campaigns/:id/report", report))
}

data UnmetPledge { pledge: Pledge, name: Text, missed: List<Run> }
data Gap { first: Int, last: Int, windows: Int, from: Moment, until: Moment }

// `sole_windows` are the ones that nobody else completed.
data Credit { observer_id: Int, name: Text, windows: Int, sole_windows: Int }

data Report is Json {
  windows_filled: Int,
  windows_missed: Int,
  unmet_pledges: List<UnmetPledge>,
  longest_gaps: List<Gap>,
  credits: List<Credit>,
}

fn report(coordinator: Coordinator, edit tx: Tx, id: Int) -> Report {
  campaign = campaigns.find(edit tx, id)
  times = campaign.request.schedule
  now = Clock.now()
  whole = Run { first: 1, last: times.window_count }
  completed = coverage.windows_by_observer(edit tx, campaign, whole)
  pledged = tx.all<Pledge>(
    "select * from {access.all_pledges(coordinator)} where campaign_id = {id} order by id"
  )
  names = accounts.names(coordinator, edit tx, completed.keys() + pledged.map(it => it.observer_id))

  filled = coverage.filled(completed)
  missed = gaps.missed(times, now, whole, filled)
  Report {
    windows_filled: filled.size,
    windows_missed: missed.sum(run => run.size()),
    unmet_pledges: unmet(times, now, pledged, completed, names),
    longest_gaps: gaps.longest(missed, gaps_shown).map(run => describe_gap(times, run)),
    credits: credits(completed, names),
  }
}

fn unmet(
  times: Schedule,
  now: Moment,
  pledged: [Pledge],
  completed: Map<Int, Set<Int>>,
  names: Map<Int, Text>,
) -> List<UnmetPledge> {
  nothing = Set<Int>()
  var found = List<UnmetPledge>()
  for pledge in pledged {
    missed =
      gaps.missed(times, now, pledge.windows(), completed.get(pledge.observer_id) else nothing)
    if not missed.is_empty() {
      found.push(UnmetPledge { pledge, name: names[pledge.observer_id], missed })
    }
  }

  found
}

fn describe_gap(times: Schedule, run: Run) -> Gap {
  Gap {
    first: run.first,
    last: run.last,
    windows: run.size(),
    from: times.opens_at(run.first),
    until: times.closes_at(run.last),
  }
}

// Whoever completed the most windows comes first.
fn credits(completed: Map<Int, Set<Int>>, names: Map<Int, Text>) -> List<Credit> {
  var observer_counts = Map<Int, Int>()
  for _, windows in completed {
    for window in windows { observer_counts.increment(window) }
  }

  completed
    .map((observer_id, windows) => Credit {
      observer_id,
      name: names[observer_id],
      windows: windows.size,
      sole_windows: windows.count(window => observer_counts[window] == 1),
    })
    .sorted_by(credit => (-credit.windows, credit.observer_id))
}
