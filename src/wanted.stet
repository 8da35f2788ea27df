// Shows which nights and filters are still wanted. A window is wanted until it's filled or closes.
// It's wanted in all of its filters, since nobody can complete another observer's set.
import json { Json }
import time { Date }
import server/db { Page, Tx }
import server/http
import server/owned
import server/verbs { Verbs }
import ./access { Member, PledgedRun }
import ./campaigns { Campaign }
import ./coverage
import ./nights { UtcOffset }
import ./photometry { Filter }
import ./schedule { Run }

pub fn add_routes(edit router: http.Router<Text>) {
  router.with(coverage.route_limits, group => {
    group.query("GET /campaigns/:id/wanted", wanted_nights)
    group.query("GET /nights/:night", wanted_on)
  })
}

data Window { number: Int, opens_at: Moment, closes_at: Moment, pledges: Int }

// Returns those of these windows that nobody has filled.
fn unfilled(edit tx: Tx, campaign: Campaign, windows: Run) -> List<Window> {
  if windows.size() == 0 { return [] }

  filled = coverage.filled(coverage.windows_by_observer(edit tx, campaign, windows))
  var pledges = List.filled(windows.size(), 0)
  for pledged in tx.all<PledgedRun>("select * from {access.pledged_runs(campaign.id)}") {
    for number in max(pledged.first_window, windows.first)..=min(
      pledged.last_window, windows.last,
    ) {
      pledges[number - windows.first] += 1
    }
  }

  times = campaign.request.schedule
  var left = List<Window>()
  for number in windows.first..=windows.last {
    if filled.has(number) { continue }
    left.push(Window {
      number,
      opens_at: times.opens_at(number),
      closes_at: times.closes_at(number),
      pledges: pledges[number - windows.first],
    })
  }

  left
}

data Site is http.Query { utc_offset_minutes: UtcOffset = 0 }
data Night { night: Date, windows: List<Window> }
data Wanted is Json { filters: List<Filter>, nights: List<Night> }

// A window that spans several nights is listed under each one that's left.
fn wanted_nights(_: Member, edit tx: Tx, id: Int, site: Site) -> Wanted {
  campaign = campaigns.find(edit tx, id)
  times = campaign.request.schedule
  now = Clock.now()
  not_closed = Run { first: times.closed_by(now) + 1, last: times.window_count }

  var by_night = Map<Date, List<Window>>()
  for window in unfilled(edit tx, campaign, not_closed) {
    for night in nights.between(
      max(window.opens_at, now),
      window.closes_at,
      site.utc_offset_minutes,
    ) {
      by_night.get_or_insert(night, []).push(window)
    }
  }

  Wanted {
    filters: campaign.request.filters,
    nights: by_night.map((night, windows) => Night { night, windows }),
  }
}

data Target is Json { campaign: Campaign, windows: List<Window> }

// This pages through the campaigns that are running, and leaves out those that want nothing. So a
// page may be short or empty, and still have a `next`.
fn wanted_on(
  _: Member,
  edit tx: Tx,
  night: Date,
  site: Site,
  paging: owned.Wanted<50>,
) -> Page<Target> {
  (from, until) = nights.rest_of(night, site.utc_offset_minutes, Clock.now())
    else return Page { items: [], next: none }

  running = access.campaigns().where("""
    starts_at < {until}
    and starts_at + interval_minutes * window_count * interval '1 minute' > {from}
    """)
  page = tx.page<Campaign>(running, "id", paging.page())

  var targets = List<Target>()
  for campaign in page.items {
    windows = unfilled(edit tx, campaign, campaign.request.schedule.open_during(from, until))
    if not windows.is_empty() { targets.push(Target { campaign, windows }) }
  }

  Page { items: targets, next: page.next }
}
