// The tables.
import server/db
import server/db_rules
import server/idempotency_sql

pub type Migrations {}

// At startup the server runs any of these that it hasn't run before. To change a table, add a step
// at the end, and never edit one that has run.
pub Migrations is db.Schema {
  steps = [
    db.app_id("f328a2459b14b735"),
    idempotency_sql.create_table,
    db.step(
      "create_account",
      """
        create table account (
          id bigserial primary key,
          name text not null,
          role text not null,
          token_hash bytea unique);
        insert into account (name, role) values ('admin', 'coordinator')
        """,
    ),
    db.step(
      "create_campaign",
      """
        create table campaign (
          id bigserial primary key,
          researcher_id bigint not null references account,
          title text not null,
          star text not null,
          star_key text not null,
          starts_at timestamptz not null,
          interval_minutes bigint not null,
          window_minutes bigint not null check (window_minutes between 1 and interval_minutes),
          window_count bigint not null check (window_count >= 0),
          filters text[] not null,
          max_uncertainty numeric(8, 6) not null,
          max_spread_seconds bigint not null);
        create index campaign_by_star on campaign (star_key, id)
        """,
    ),
    db.step(
      "create_measurement",
      """
        alter table account add column uploaded bigint not null default 0;
        create table batch (
          id bigserial primary key,
          observer_id bigint not null references account,
          uploaded_at timestamptz not null default now(),
          size bigint not null,
          unique (observer_id, id));
        create table measurement (
          id bigserial primary key,
          batch_id bigint not null,
          observer_id bigint not null,
          star text not null,
          star_key text not null,
          filter text not null,
          taken_at timestamptz not null,
          magnitude numeric(8, 6) not null,
          uncertainty numeric(8, 6) not null check (uncertainty > 0),
          foreign key (observer_id, batch_id) references batch (observer_id, id));
        create index measurement_by_batch on measurement (batch_id, id);
        create index measurement_by_observer on measurement (observer_id, id);
        create index measurement_by_star on measurement (star_key, taken_at, observer_id)
        """,
    ),
    db.step(
      "index_for_matching",
      "create index measurement_for_matching on measurement (star_key, observer_id, taken_at)",
    ),
    db.step("add_withdrawal", "alter table measurement add column withdrawn_at timestamptz"),
    db.step(
      "create_pledge",
      """
        create table pledge (
          id bigserial primary key,
          campaign_id bigint not null references campaign,
          observer_id bigint not null references account,
          first_window bigint not null,
          last_window bigint not null,
          check (first_window between 1 and last_window));
        create index pledge_by_campaign on pledge (campaign_id, observer_id);
        create index pledge_by_observer on pledge (observer_id, id)
        """,
    ),

    // A pledge only ever shrinks, so checking new ones is enough.
    db_rules.on_insert(
      "pledged_once",
      "pledge",
      """
        not exists (
          select 1 from pledge other
          where other.campaign_id = new.campaign_id and other.observer_id = new.observer_id
            and other.id <> new.id
            and other.first_window <= new.last_window and new.first_window <= other.last_window)
        """,
      message: "you have already pledged some of those windows",
    ),
    db_rules.on_update(
      "pledge_only_shrinks",
      "pledge",
      """
        new.campaign_id = old.campaign_id and new.observer_id = old.observer_id
        and new.first_window = old.first_window and new.last_window <= old.last_window
        """,
    ),
    db_rules.always(
      "pledge_is_in_campaign",
      "pledge",
      "last_window <= (select window_count from campaign where campaign.id = pledge.campaign_id)",
    ),

    // This is dropped below, and campaign_still_only_shrinks takes its place.
    db_rules.on_update(
      "campaign_only_shrinks",
      "campaign",
      """
        new.star_key = old.star_key and new.starts_at = old.starts_at
        and new.interval_minutes = old.interval_minutes and new.window_minutes = old.window_minutes
        and new.filters = old.filters and new.max_uncertainty = old.max_uncertainty
        and new.max_spread_seconds = old.max_spread_seconds and new.window_count <= old.window_count
        """,
    ),

    // These three keep a missed window on record, whichever route asks. They have messages, since
    // an honest request breaks one if its server's clock is behind the database's.
    db_rules.on_update(
      "closed_window_stays_pledged",
      "pledge",
      """
        new.last_window = old.last_window or exists (
          select 1 from campaign
          where campaign.id = old.campaign_id and now() < starts_at
            + (new.last_window * interval_minutes + window_minutes) * interval '1 minute')
        """,
      message: "one of those windows has just closed, so try again",
    ),
    db_rules.on_delete(
      "closed_pledge_stays",
      "pledge",
      """
        exists (
          select 1 from campaign
          where campaign.id = old.campaign_id and now() < starts_at
            + ((old.first_window - 1) * interval_minutes + window_minutes) * interval '1 minute')
        """,
      message: "one of those windows has just closed, so try again",
    ),
    db_rules.on_update(
      "opened_window_stays",
      "campaign",
      """
        new.window_count = old.window_count
        or now() < old.starts_at + new.window_count * old.interval_minutes * interval '1 minute'
        """,
      message: "one of those windows has just opened, so try again",
    ),

    // With campaign_still_only_shrinks and grace_is_not_edited, this covers every column.
    db_rules.on_update(
      "campaign_is_not_edited",
      "campaign",
      """
        new.id = old.id and new.researcher_id = old.researcher_id
        and new.title = old.title and new.star = old.star
        """,
    ),
    db_rules.on_delete("opened_campaign_stays", "campaign", "now() < old.starts_at"),

    // A stored token would still sign in as the admin after ADMIN_TOKEN was changed.
    db.step("end_stored_admin_token", "update account set token_hash = null where id = 1"),
    db_rules.on_update(
      "admin_has_no_stored_token",
      "account",
      "new.id <> 1 or new.token_hash is null",
      message: "the admin's token can only be replaced by changing ADMIN_TOKEN",
    ),

    // A rejection applies by the values that make a copy, and not by a measurement's id. So one
    // covers all of the copies, however many there are and whenever they arrive. An older build
    // would count them, so it must not start.
    db.step(
      "create_rejection",
      """
        create table rejection (
          id bigserial primary key,
          observer_id bigint not null references account,
          star_key text not null,
          filter text not null,
          taken_at timestamptz not null,
          magnitude numeric(8, 6) not null,
          uncertainty numeric(8, 6) not null,
          rejected_at timestamptz not null default now(),
          unique (observer_id, star_key, taken_at, filter, magnitude, uncertainty))
        """,
    ).block_rollback(),

    // The observer's latest batch when a measurement was withdrawn. Their uploads take turns to
    // count toward the quota, so these ids are saved in order. Times aren't, since each is from
    // when its transaction began.
    db.step(
      "add_withdrawn_after_batch",
      "alter table measurement add column withdrawn_after_batch bigint",
    ),

    // An older build would overlook the sets that use a grace, so it must not start.
    db.step(
      "add_grace",
      """
        alter table campaign
        add column grace_seconds bigint not null default 0 check (grace_seconds between 0 and 3600)
        """,
    ).block_rollback(),
    db_rules.on_update("grace_is_not_edited", "campaign", "new.grace_seconds = old.grace_seconds"),

    // A measurement now has a row for each rejection that covers it, which names the batch or the
    // measurement that was deleted. Nothing recorded that for the older ones. An older build would
    // lift them all together, so it must not start.
    db.step(
      "add_rejection_source",
      """
        alter table rejection
        add column source text not null default 'unknown'
          check (source in ('batch', 'measurement', 'unknown')),
        add column source_id bigint not null default 0,
        drop constraint rejection_observer_id_star_key_taken_at_filter_magnitude_un_key,
        add constraint rejection_by_copy unique (
          observer_id, star_key, taken_at, filter, magnitude, uncertainty, source, source_id)
        """,
    ).block_rollback(),

    // This does to each stored key what `star_key` has begun to do, so the rule that keeps a
    // campaign's key is dropped, and put back afterward under a new name. Of rejections that turn
    // out to be the same, the earliest is kept. An older build would use the old keys, so it must
    // not start.
    db_rules.drop("campaign_only_shrinks"),
    db.step(
      "respell_star_keys",
      """
        create function respelled(key text) returns text language sql immutable
        return regexp_replace(
          regexp_replace(
            regexp_replace(key, '[\\u00ad\\u200b-\\u200f\\u202a-\\u202e\\u2060-\\u2069\\ufeff]', '', 'g'),
            '[\\u2010-\\u2015\\u2212]', '-', 'g'),
          '^v0+(?=[0-9])', 'v');
        delete from rejection where id in (
          select id from (
            select id, row_number() over (
              partition by observer_id, respelled(star_key), taken_at, "filter", magnitude,
                uncertainty, source, source_id
              order by rejected_at, id) as turn
            from rejection) numbered
          where turn > 1);
        update rejection set star_key = respelled(star_key) where star_key <> respelled(star_key);
        update measurement set star_key = respelled(star_key) where star_key <> respelled(star_key);
        update campaign set star_key = respelled(star_key) where star_key <> respelled(star_key);
        drop function respelled
        """,
    ).block_rollback(),
    db_rules.on_update(
      "campaign_still_only_shrinks",
      "campaign",
      """
        new.window_count <= old.window_count
        and new.star_key = old.star_key and new.starts_at = old.starts_at
        and new.interval_minutes = old.interval_minutes and new.window_minutes = old.window_minutes
        and new.filters = old.filters and new.max_uncertainty = old.max_uncertainty
        and new.max_spread_seconds = old.max_spread_seconds
        """,
    ),

    // This has a row for each measurement, however many copies it has. `copies` is how many of an
    // account's `uploaded` were there already. An older build would update neither, so it must not
    // start.
    db.step(
      "count_copies",
      """
        create table distinct_measurement as
        select distinct observer_id, star_key, taken_at, "filter", magnitude, uncertainty
        from measurement;
        alter table distinct_measurement
        add primary key (observer_id, star_key, taken_at, filter, magnitude, uncertainty),
        add foreign key (observer_id) references account;
        alter table account add column copies bigint not null default 0;
        update account set copies = uploaded - counted.size
        from (select observer_id, count(*) as size from distinct_measurement group by 1) counted
        where counted.observer_id = account.id
        """,
    ).block_rollback(),
  ]
}
