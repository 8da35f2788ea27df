// Who is calling, and which rows they may reach. A statement takes each table from one of these
// functions, and the library adds the owner's condition, so a handler can't forget it.

import error
import json { Json }
import keys
import sql { Row }
import server/auth
import server/db { Tx }
import server/http { MaybeStaff, SignedIn, Staff }
import server/row_ids { Id }
import server/tables
import server/verbs

// ## Callers

// In order of rank, since the library knows a role by its number.
pub type Role = volunteer | researcher | coordinator
pub Role is Json
pub Role is Row

// Who sent a request. The admin's token isn't stored, so it has no hash.
pub type Bearer { account_id: Int, token_hash: [u8; 32]? }

pub type Router = http.Router<Bearer>

// Anyone who has an account.
pub check Member { caller: SignedIn<Bearer> }

pub Member is verbs.Caller<Bearer> {
  checks = ["current token"]
  fn admit(take by: SignedIn<Bearer>, _given: (), edit tx: Tx) -> Member {
    check_token(by, edit tx)
    Member { caller: by }
  }
}

// A researcher or a coordinator.
pub check Researcher { caller: SignedIn<Bearer> }

pub Researcher is verbs.Caller<Bearer> {
  checks = ["current token"]
  role = Int(Role.researcher)
  fn admit(take by: SignedIn<Bearer>, _given: (), edit tx: Tx) -> Researcher {
    check_token(by, edit tx)
    Researcher { caller: by }
  }
}

pub check Coordinator { staff: Staff<Bearer> }

pub Coordinator is verbs.Caller<Bearer> {
  checks = ["current token"]
  fn admit(take by: Staff<Bearer>, _given: (), edit tx: Tx) -> Coordinator {
    check_token(http.caller_of_staff(by), edit tx)
    Coordinator { staff: by }
  }
}

pub check MemberOrCoordinator { caller: SignedIn<Bearer>, staff: Staff<Bearer>? }

pub MemberOrCoordinator is verbs.Caller<Bearer> {
  checks = ["current token"]
  fn admit(take by: MaybeStaff<Bearer>, _given: (), edit tx: Tx) -> MemberOrCoordinator {
    check_token(by.caller, edit tx)
    MemberOrCoordinator { caller: by.caller, staff: by.staff }
  }
}

pub fn MemberOrCoordinator.account_id(self) -> Int { @caller.id.account_id }
pub fn MemberOrCoordinator.as_member(self) -> Member { Member { caller: @caller } }

// Fails with 403 if they aren't one.
pub fn MemberOrCoordinator.as_coordinator(self) -> Coordinator {
  Coordinator { staff: @staff else fail error.forbidden() }
}

// A token may have been replaced since its request signed in, so this looks again, in the request's
// own transaction.
fn check_token(caller: SignedIn<Bearer>, edit tx: Tx) {
  hash = caller.id.token_hash else return
  account = Accounts.readable(caller.owner())
  if tx.one<Int>("select id from {account} where token_hash = {hash}") is none {
    fail error.new(401, "that token has been replaced", code: "token_replaced")
  }
}

// The first migration adds this account, which is a coordinator.
const admin_id = 1

data TokenOwner is Row { id: Int, role: Role }

// The admin's token is a setting. Every other is stored, as its hash.
pub fn sign_in(request: http.SignInRequest, admin_token: keys.Key) -> auth.SignIn<Bearer> {
  proof = auth.verify_key("ADMIN_TOKEN", request.bearer(), admin_token) catch e {
    return auth.key_unavailable(e)
  }

  if proof is not none {
    admin = Bearer { account_id: admin_id, token_hash: none }
    return auth.by_proof_lookup_with_id(
      proof,
      _ => :found(admin, Int(Role.coordinator)),
      account_of,
    )
  }

  auth.by_hash_with_id(request.bearer(), hash => {
    owner = Accounts.whole().find_by_token<TokenOwner>("token_hash", hash) else return :unknown
    :found(Bearer { account_id: owner.id, token_hash: hash }, Int(owner.role))
  }, account_of)
}

fn account_of(bearer: Bearer) -> Text { "{bearer.account_id}" }

// ## Tables

pub type Accounts {}

Accounts is tables.OfMember {
  name = "account"
  member_column = "id"
}

pub fn all_accounts(coordinator: Coordinator) -> sql.Writable<Accounts, sql.Everyone> {
  Accounts.whole().for_staff(coordinator.staff)
}

pub data ObserverName is Row { id: Int, name: Text }

// Anyone's, whoever is calling. package.stet lets only light_curve.stet call this.
pub fn observer_names(ids: [Int]) -> sql.Rows<ObserverName> {
  Accounts.whole().any_owner_read<ObserverName>("id = any({ids})")
}

// It has the member's role and token too, so package.stet lets only allowances.stet call this.
pub fn own_account(member: Member) -> sql.Writable<Accounts> {
  Accounts.writable(member.caller.owner())
}

pub type Campaigns {}

Campaigns is tables.OfMember {
  name = "campaign"
  member_column = "researcher_id"
}

pub Campaigns is row_ids.Table {
  Key = Int
  fn column() -> row_ids.Column { Campaigns.whole().ids_in("id") }
}

// Every member may read every campaign.
pub fn campaigns() -> sql.Rows<Campaigns> { Campaigns.whole().shared().read_only() }

pub fn own_campaigns(researcher: Researcher) -> sql.Writable<Campaigns> {
  Campaigns.writable(researcher.caller.owner())
}

pub type Batches {}

Batches is tables.OfMember {
  name = "batch"
  member_column = "observer_id"
}

pub fn own_batches(member: Member) -> sql.Writable<Batches> {
  Batches.writable(member.caller.owner())
}

pub fn visible_batches(user: MemberOrCoordinator) -> sql.Rows<Batches> {
  if user.staff is some(staff) { return Batches.whole().for_staff(staff).read_only() }
  Batches.readable(user.caller.owner())
}

pub type Measurements {}

// A withdrawn measurement stays on record, but is left out of every statement that doesn't ask for
// hidden rows.
Measurements is tables.OfMember {
  name = "measurement"
  member_column = "observer_id"
  shown_if = "withdrawn_at is null"
  outlives = ["withdrawn_after_batch"]  // It only marks a place in the order of uploads.
}

pub fn own_measurements(member: Member) -> sql.Writable<Measurements> {
  Measurements.writable(member.caller.owner())
}

// These include the withdrawn ones.
pub fn visible_measurements(user: MemberOrCoordinator) -> sql.Rows<Measurements> {
  if user.staff is some(staff) {
    return Measurements.whole(hidden: :included).for_staff(staff).read_only()
  }

  Measurements.readable(user.caller.owner(), hidden: :included)
}

// So do these.
pub fn all_measurements(coordinator: Coordinator) -> sql.Rows<Measurements> {
  Measurements.whole(hidden: :included).for_staff(coordinator.staff).read_only()
}

// All that aren't withdrawn, whoever is calling. Two files get these rows: coverage.stet, which
// package.stet lets call this, and listing.stet, through `observations_for_points`.
pub fn everyones_measurements() -> sql.Rows<Measurements> {
  Measurements.whole().shared().read_only()
}

pub type DistinctMeasurements {}

DistinctMeasurements is tables.OfMember {
  name = "distinct_measurement"
  member_column = "observer_id"
}

pub fn own_distinct_measurements(member: Member) -> sql.Writable<DistinctMeasurements> {
  DistinctMeasurements.writable(member.caller.owner())
}

pub type Rejections {}

Rejections is tables.OfMember {
  name = "rejection"
  member_column = "observer_id"
}

pub fn visible_rejections(user: MemberOrCoordinator) -> sql.Rows<Rejections> {
  if user.staff is some(staff) { return Rejections.whole().for_staff(staff).read_only() }
  Rejections.readable(user.caller.owner())
}

pub fn all_rejections(coordinator: Coordinator) -> sql.Writable<Rejections, sql.Everyone> {
  Rejections.whole().for_staff(coordinator.staff)
}

// All of them, whoever is calling. They go to the same two files as `everyones_measurements`.
pub fn everyones_rejections() -> sql.Rows<Rejections> { Rejections.whole().shared().read_only() }

// Some observers' measurements, and the same observers' rejections.
pub data Observations { measurements: sql.Rows<Measurements>, rejections: sql.Rows<Rejections> }

pub fn visible_observations(user: MemberOrCoordinator) -> Observations {
  Observations { measurements: visible_measurements(user), rejections: visible_rejections(user) }
}

// A campaign's researcher gets everyone's, but may only be shown the points among them. So
// package.stet lets only listing.stet call this.
pub fn observations_for_points(user: MemberOrCoordinator, researcher_id: Int) -> Observations {
  if user.account_id() != researcher_id { return visible_observations(user) }
  Observations { measurements: everyones_measurements(), rejections: everyones_rejections() }
}

pub type Pledges {}

Pledges is tables.OfMember {
  name = "pledge"
  member_column = "observer_id"
  may_cross = ["campaign_id"]
}

pub fn own_pledges(member: Member) -> sql.Writable<Pledges> {
  tables.any_owner_references<Pledges>()  // Anyone may pledge to any researcher's campaign.
  Pledges.writable(member.caller.owner())
}

pub fn visible_pledges(user: MemberOrCoordinator) -> sql.Rows<Pledges> {
  if user.staff is some(staff) { return Pledges.whole().for_staff(staff).read_only() }
  Pledges.readable(user.caller.owner())
}

pub fn all_pledges(coordinator: Coordinator) -> sql.Writable<Pledges, sql.Everyone> {
  Pledges.whole().for_staff(coordinator.staff)
}

pub data PledgedRun is Row { first_window: Int, last_window: Int }

// Every member may see which windows are pledged, but not by whom.
pub fn pledged_runs(campaign_id: Id<Campaigns>) -> sql.Rows<PledgedRun> {
  Pledges.whole().any_owner_read<PledgedRun>("campaign_id = {campaign_id}")
}

// Drops a campaign's windows after `last`, and the pledges of them. Only its researcher or a
// coordinator may, and it's the one way to change another's pledge.
pub fn drop_windows(user: MemberOrCoordinator, edit tx: Tx, id: Int, last: Int) {
  if user.staff is none
      and tx.one<Int>("select id from {Campaigns.readable(user.caller.owner())} where id = {id}")
        is none {
    fail error.forbidden()
  }

  tx.must_change("update {Campaigns.whole().shared()} set window_count = {last} where id = {id}")
  pledges = Pledges.whole().shared().where("campaign_id = {id}")
  tx.execute("delete from {pledges} where first_window > {last}")
  tx.execute("update {pledges} set last_window = {last} where last_window > {last}")
}
