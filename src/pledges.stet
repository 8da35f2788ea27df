// Volunteers pledge to cover a run of a campaign's windows. A pledge reserves nothing: several
// volunteers may pledge a window, and anyone's set fills it.
import error
import json { Json }
import sql { Row }
import server/db { Page, Tx }
import server/http { Created }
import server/owned
import server/row
import server/verbs { Verbs }
import ./access { Member, MemberOrCoordinator }
import ./campaigns
import ./coverage
import ./gaps { is_in_any }
import ./schedule { Run, Schedule, closing }

pub fn add_routes(edit router: access.Router) {
  router.change("POST /campaigns/:id/pledges", add_pledge)
  router.read("GET /pledges", list_pledges)
  router.with(coverage.route_limits, group => group.query("GET /pledges/:id", show_pledge))
  router.change("POST /pledges/:id/cancel", cancel)
}

pub data Pledge is Json, Row {
  id: Int,
  campaign_id: Int,
  observer_id: Int,
  first_window: Int,
  last_window: Int,
}

pub fn Pledge.windows(self) -> Run { Run { first: @first_window, last: @last_window } }

data NewPledge is Json { first_window: Int, last_window: Int }

// The database refuses one that overlaps another of the volunteer's, with 409.
fn add_pledge(volunteer: Member, edit tx: Tx, id: Int, new: NewPledge) -> Created<Pledge> {
  times = campaigns.find(edit tx, id).request.schedule
  error.check(
    1 <= new.first_window <= new.last_window <= times.window_count,
    "a pledge has to be for a run of the campaign's {times.window_count} windows",
  )

  if new.first_window <= times.closed_by(Clock.now()) {
    fail error.conflict("window {new.first_window} has closed", code: "window_closed")
  }

  Created(row.required(tx.execute_one<Pledge>("""
    insert into {access.own_pledges(volunteer)} (campaign_id, first_window, last_window)
    values ({id}, {new.first_window}, {new.last_window}) returning *
    """)))
}

data Search is http.Query { campaign_id: Int? = none }

fn list_pledges(
  user: MemberOrCoordinator,
  search: Search,
  paging: owned.Wanted<100>,
) -> Page<Pledge> {
  var rows = access.visible_pledges(user)
  if search.campaign_id is some(id) { rows = rows.where("campaign_id = {id}") }
  db.page<Pledge>(rows, "id", paging.page())
}

data Progress is Json { pledge: Pledge, windows_kept: Int, missed: List<Run> }

fn show_pledge(user: MemberOrCoordinator, edit tx: Tx, id: Int) -> Progress {
  pledge = error.found(tx.find<Pledge>(access.visible_pledges(user), id))
  campaign = campaigns.find(edit tx, pledge.campaign_id)
  kept = coverage.windows_of(edit tx, campaign, pledge.windows(), pledge.observer_id)
  missed = gaps.missed(campaign.request.schedule, Clock.now(), pledge.windows(), kept)
  Progress { pledge, windows_kept: kept.size, missed }
}

fn cancel(volunteer: Member, edit tx: Tx, id: Int) {
  pledges = access.own_pledges(volunteer)
  pledge = error.found(tx.find<Pledge>(pledges, id))
  times = campaigns.find(edit tx, pledge.campaign_id).request.schedule
  match pledge.canceled(times, Clock.now()) {
    some(left) => tx.save(pledges, pledge, left)
    none => tx.delete(pledges, pledge)
  }
}

// Returns what's left of the pledge, if anything is. Only the windows that haven't closed are given
// up, so that a missed one can't be erased.
fn Pledge.canceled(self, times: Schedule, now: Moment) -> Pledge? {
  claim if result is some(left) { left == Pledge { ..self, last_window: left.last_window } }
  claim every window in 1..=times.window_count {
    (result is some(left) and left.first_window <= window <= left.last_window)
      == (@first_window <= window <= @last_window and closing(times, window) <= now.micros())
  }

  closed = times.closed_by(now)
  if closed < @first_window { return none }
  Pledge { ..self, last_window: min(@last_window, closed) }
}

// Canceling never erases a missed window, and nothing more can be missed afterward.
pub proof fn canceling_keeps_the_record(
  pledge: Pledge,
  times: Schedule,
  now: Moment,
  later: Moment,
  kept: Set<Int>,
  window: Int,
) {
  require pledge.first_window >= 1, pledge.last_window <= times.window_count, later >= now
  claim is_in_any(gaps.missed(times, now, pledge.windows(), kept), window)
    == (pledge.canceled(times, now) is some(left)
      and is_in_any(gaps.missed(times, later, left.windows(), kept), window))
}
