// Researchers ask for campaigns, which every member can read.
import error
import json { Json }
import sql { Row }
import server/db { Page, Tx }
import server/http { Created }
import server/owned
import server/row
import server/row_ids { Id }
import server/verbs { Verbs }
import ./access { Campaigns, Member, MemberOrCoordinator, Researcher }
import ./photometry { SoughtStar, Star, star_key }
import ./requests { Request }
import ./schedule { opening }

pub fn add_routes(edit router: access.Router) {
  router.change("POST /campaigns", add_campaign)
  router.read("GET /campaigns", list_campaigns)
  router.query("GET /campaigns/:id", show_campaign)
  router.change("POST /campaigns/:id/end", end_campaign)
}

pub data Campaign is Json, Row {
  id: Id<Campaigns>,
  researcher_id: Int,
  title: Text,
  star: Text,
  request: Request,
}

// Fails with 404 if there's no such campaign.
pub fn find(edit tx: Tx, id: Int) -> Campaign {
  error.found(tx.find<Campaign>(access.campaigns(), id))
}

type Title = Text where 1 <= it.char_count() <= 200, not it.has('\0'), "can't have a NUL"
data NewCampaign is Json { title: Title, star: Star, request: Request }

fn add_campaign(researcher: Researcher, edit tx: Tx, new: NewCampaign) -> Created<Campaign> {
  request = new.request
  windows = request.schedule
  error.check(windows.window_count > 0, "a campaign needs at least one window")
  error.check(Set.of(request.filters).size == request.filters.size, "a filter is listed twice")

  Created(row.required(tx.execute_one<Campaign>("""
    insert into {access.own_campaigns(researcher)} (
      title, star, star_key, starts_at, interval_minutes, window_minutes, window_count,
      filters, max_uncertainty, max_spread_seconds, grace_seconds)
    values (
      {new.title}, {new.star}, {star_key(new.star)}, {windows.starts_at},
      {windows.interval_minutes}, {windows.window_minutes}, {windows.window_count},
      {request.filters}::text[], {request.max_uncertainty}, {request.max_spread_seconds},
      {request.grace_seconds})
    returning *
    """)))
}

data Search is http.Query { star: SoughtStar? = none }

fn list_campaigns(_: Member, search: Search, paging: owned.Wanted<100>) -> Page<Campaign> {
  var rows = access.campaigns()
  if search.star is some(star) { rows = rows.where("star_key = {star_key(star)}") }
  db.page<Campaign>(rows, "id", paging.page())
}

fn show_campaign(_: Member, edit tx: Tx, id: Int) -> Campaign { find(edit tx, id) }

// Stops asking for the windows that haven't opened. The others can still be filled.
fn end_campaign(user: MemberOrCoordinator, edit tx: Tx, id: Int) -> Campaign {
  // It keeps every window that has opened, so it can't erase one that was filled or missed.
  claim before access.drop_windows(_, _, dropped_from, last) {
    dropped_from == id and any find(_, asked) returned campaign {
      asked == id
        and any Clock.now returned now {
          every window in 1..=campaign.request.schedule.window_count {
            (window <= last) == (opening(campaign.request.schedule, window) <= now.micros())
          }
        }
    }
  }

  opened = find(edit tx, id).request.schedule.opened_by(Clock.now())
  access.drop_windows(user, edit tx, id, opened)
  find(edit tx, id)
}
