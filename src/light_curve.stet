// Shows a campaign's points, and says why each other measurement of its star went unused.
import codec
import csv
import error
import format
import json { Json }
import unicode
import server/db { Page, Tx }
import server/http
import server/verbs { Verbs }
import ./access { MemberOrCoordinator, ObserverName }
import ./campaigns
import ./coverage
import ./listing { Judged, Kind, Narrowing, Search }
import ./photometry { Filter, Magnitude, Measurement, Uncertainty }
import ./requests { Request }
import ./schedule { Time }
import ./verdicts { Reason }

pub fn add_routes(edit router: access.Router) {
  router.with(coverage.route_limits, group => {
    group.query("GET /campaigns/:id/light-curve", list_points)
    group.query("GET /campaigns/:id/light-curve.csv", download)
    group.query("GET /campaigns/:id/unused", list_unused)
  })
}

// ## Entries

type JulianDate = Decimal(6)

// It's in UTC, and isn't heliocentric. A millionth of a day is 86,400 microseconds.
fn julian_date(time: Time) -> JulianDate {
  // It's the nearest, and the later of two that are as near.
  claim -43_200 < (result.units - 2_440_587_500_000) * 86_400 - time.micros() <= 43_200

  2_440_587.5 + JulianDate.units((time.micros() + 43_200).floor_div(86_400))
}

data Entry {
  window: Int?,
  observer_id: Int,
  observer_name: Text,
  filter: Filter,
  taken_at: Moment,
  jd: JulianDate,
  magnitude: Magnitude,
  uncertainty: Uncertainty,
}

Entry is Json { writes_null = true }
Entry is csv.Csv

fn entry_of(request: Request, names: Map<Int, Text>, it: Measurement) -> Entry {
  Entry {
    window: request.window_at(it.taken_at),
    observer_id: it.observer_id,
    observer_name: names.get(it.observer_id) else panic("every observer has an account"),
    filter: it.filter,
    taken_at: it.taken_at,
    jd: julian_date(it.taken_at),
    magnitude: it.magnitude,
    uncertainty: it.uncertainty,
  }
}

fn observer_names(edit tx: Tx, shown: [Judged]) -> Map<Int, Text> {
  ids = Set.of(shown.map(it => it.measurement.observer_id)).keys()
  found = tx.all<ObserverName>("select * from {access.observer_names(ids)}")
  Map.of(found, it => (it.id, it.name))
}

// ## The two lists

// A page's last entry. It holds only what that page showed, and still marks the same place if the
// entry leaves the list.
data Cursor { last: Measurement }

Cursor is Shown {
  fn text(self) -> Text { codec.base64_url(json.encode(@last)) }
}

Cursor is FromText {
  misfit = "must be an earlier page's next"
  fn read(text: Str) -> Cursor? {
    bytes = try codec.from_base64_exact(text, codec.base64_url_safe)
    Cursor { last: try json.try_decode<Measurement>(try bytes.utf8()) }
  }
}

type PageSize = Int where 1 <= it <= 1000
data Paging is http.Query { after: Cursor? = none, limit: PageSize = 1000 }

// A point has no reason, and leaves it out.
data Listed is Json { entry: format.Flat<Entry>, reason: Reason? }

fn list_points(
  user: MemberOrCoordinator,
  edit tx: Tx,
  id: Int,
  narrowing: Narrowing,
  paging: Paging,
) -> Page<Listed> {
  page(user, edit tx, id, :points, narrowing, paging)
}

fn list_unused(
  user: MemberOrCoordinator,
  edit tx: Tx,
  id: Int,
  narrowing: Narrowing,
  paging: Paging,
) -> Page<Listed> {
  page(user, edit tx, id, :unused, narrowing, paging)
}

fn page(
  user: MemberOrCoordinator,
  edit tx: Tx,
  id: Int,
  kind: Kind,
  narrowing: Narrowing,
  paging: Paging,
) -> Page<Listed> {
  campaign = campaigns.find(edit tx, id)
  search = Search { kind, narrowing, after: paging.after?.last }

  // There's a `next` just if one more entry is found, however far off it is. A page that stopped
  // looking early would give away that there are measurements which it doesn't show.
  found = listing.first_entries(user, edit tx, campaign, search, paging.limit + 1)
  shown = found.first_items(paging.limit)
  names = observer_names(edit tx, shown)
  Page {
    items: shown.map(it => Listed {
      entry: format.Flat(entry_of(campaign.request, names, it.measurement)),
      reason: it.reason,
    }),
    next: if found.size > shown.size {
      "{Cursor { last: shown[shown.size - 1].measurement }}"
    } else {
      none
    },
  }
}

// ## The file

const max_file_points = 250_000

fn download(
  user: MemberOrCoordinator,
  edit tx: Tx,
  id: Int,
  narrowing: Narrowing,
) -> http.Response {
  campaign = campaigns.find(edit tx, id)
  search = Search { kind: :points, narrowing }
  points = listing.first_entries(user, edit tx, campaign, search, max_file_points + 1)
  if points.size > max_file_points {
    fail error.conflict("a file may have {max_file_points} points", code: "too_many_points")
  }

  // A writer for people would put a ' before some times too.
  var file = csv.Writer.for_programs(',')
  file.write_header<Entry>()
  var names = observer_names(edit tx, points)
  for _, edit name in names { name = escape_formula(name) }

  for it in points {
    entry = entry_of(campaign.request, names, it.measurement)
    file.write_record(entry) catch _ { panic("an entry fits its own header") }
  }

  http.bytes(200, "text/csv; charset=utf-8", file.take_text().into_bytes())
}

// A spreadsheet takes a cell that begins with an apostrophe for text.
fn escape_formula(name: Str) -> Text {
  first = unicode.trim(name).get(0)
  if first is some('=' | '+' | '-' | '@') { "'{name}" } else { name }
}
