// The tables, and the rules that the database itself keeps.
//
// Each table has a section, with the steps that shape it and then every rule that's in force on it.
// Its check constraints are in those steps. A recall may come years later, so the rules named
// _is_final and _is_kept stop what it needs from being rewritten or deleted.
//
// Never edit a step that has run. To change a table, add a step to its section, and to the end of
// Migrations, below. When you drop a rule, move it to the section of those no longer in force.
import server/db
import server/db_rules
import server/idempotency_sql

// ## account
//
// A manager has a pantry, and nobody else does. That's manager_has_pantry, in create_pantry.

const create_account = db.step(
  "create_account",
  """
    create table account (
      id bigserial primary key,
      name text not null,
      role text not null check (role in ('manager', 'warehouse', 'coordinator', 'admin')),
      token_hash bytea unique);
    insert into account (name, role) values ('admin', 'admin')
    """,
)

// ## pantry

// This also gives an account its pantry_id.
const create_pantry = db.step(
  "create_pantry",
  """
    create table pantry (
      id bigserial primary key,
      name text not null unique,
      contact_name text not null,
      phone text not null);
    alter table account
      add pantry_id bigint references pantry,
      add constraint manager_has_pantry check ((role = 'manager') = (pantry_id is not null))
    """,
)

// ## share

const create_share = db.step(
  "create_share",
  """
    create table share (
      pantry_id bigint primary key references pantry,
      weekly_grams bigint not null check (weekly_grams >= 0))
    """,
)

// ## lot
//
// Its written_off_cases come from create_write_off.

const create_lot = db.step(
  "create_lot",
  """
    create table lot (
      id bigserial primary key,
      product text not null,
      source text not null,
      case_grams bigint not null check (case_grams > 0),
      cases bigint not null check (cases > 0),
      cases_left bigint not null,
      recorded_by bigint not null references account,
      recorded_at timestamptz not null default now(),
      constraint stock_in_range check (cases_left between 0 and cases))
    """,
)

const add_recall = db.step(
  "add_recall",
  """
    alter table lot
      add recalled_at timestamptz,
      add recalled_by bigint references account,
      add recall_reason text,
      add constraint recall_is_whole
        check (num_nulls(recalled_at, recalled_by, recall_reason) in (0, 3));
    create index lot_on_offer on lot (id) where cases_left > 0 and recalled_at is null
    """,
)

const index_recalled_lots = db.step(
  "index_recalled_lots",
  "create index lot_recalled on lot (id) where recalled_at is not null",
)

// A claim has to take its cases from the lot's row.
const cases_add_up = db_rules.always(
  "cases_add_up",
  "lot",
  """
    cases - cases_left - written_off_cases = (
      select coalesce(sum(claim.cases - claim.canceled_cases), 0) from claim
      where claim.lot_id = lot.id)
    """,
)

// A write-off has to be counted in its lot's row, which a recall freezes.
const write_offs_add_up = db_rules.always(
  "write_offs_add_up",
  "lot",
  """
    written_off_cases = (
      select coalesce(sum(write_off.cases), 0) from write_off where write_off.lot_id = lot.id)
    """,
)

// A recall finds a lot by its product and source, and its claims were weighed by case_grams.
const lot_is_final = db_rules.on_update(
  "lot_is_final",
  "lot",
  """
    new.id = old.id and new.product = old.product and new.source = old.source
      and new.case_grams = old.case_grams and new.cases = old.cases
    """,
)

const recalled_lot_is_frozen =
  db_rules.on_update("recalled_lot_is_frozen", "lot", "old.recalled_at is null")

const lot_is_kept = db_rules.on_delete("lot_is_kept", "lot", "false")

// ## later_reason

// A lot's row has its first recall and is then frozen, so any further reasons go here. An older
// build would drop them, and hide those that are saved.
const create_later_reason = db.step(
  "create_later_reason",
  """
    create table later_reason (
      id bigserial primary key,
      lot_id bigint not null references lot,
      reason text not null,
      given_by bigint not null references account,
      given_at timestamptz not null default clock_timestamp());
    create index later_reason_by_lot on later_reason (lot_id, id)
    """,
).block_rollback()

const later_reason_follows_recall = db_rules.on_insert(
  "later_reason_follows_recall",
  "later_reason",
  "(select recalled_at is not null from lot where lot.id = new.lot_id)",
)

// The first of a lot's 50 reasons is in its own row. This is only checked for a new reason,
// since a lot may have more from before the cap.
const later_reason_fits_cap = db_rules.on_insert(
  "later_reason_fits_cap",
  "later_reason",
  "(select count(*) from later_reason where later_reason.lot_id = new.lot_id) < 50",
)

const later_reason_is_final = db_rules.on_update("later_reason_is_final", "later_reason", "false")

const later_reason_is_kept = db_rules.on_delete("later_reason_is_kept", "later_reason", "false")

// ## write_off
//
// The lot's write_offs_add_up ties these rows to their lot.

// This also gives a lot its written_off_cases. An older build couldn't account for those, so it
// would refuse to send the recall list.
const create_write_off = db.step(
  "create_write_off",
  """
    alter table lot add written_off_cases bigint not null default 0;
    create table write_off (
      id bigserial primary key,
      lot_id bigint not null references lot,
      cases bigint not null check (cases > 0),
      reason text not null,
      written_off_by bigint not null references account,
      written_off_at timestamptz not null default clock_timestamp());
    create index write_off_by_lot on write_off (lot_id, id)
    """,
).block_rollback()

const write_off_is_final = db_rules.on_update("write_off_is_final", "write_off", "false")

const write_off_is_kept = db_rules.on_delete("write_off_is_kept", "write_off", "false")

// ## claim
//
// The lot's cases_add_up ties these rows to their lot.

const create_claim = db.step(
  "create_claim",
  """
    create table claim (
      id bigserial primary key,
      lot_id bigint not null references lot,
      pantry_id bigint not null references pantry,
      week date not null,
      cases bigint not null check (cases > 0),
      collected_cases bigint not null default 0 check (collected_cases >= 0),
      canceled_cases bigint not null default 0 check (canceled_cases >= 0),
      waiting_cases bigint not null
        generated always as (cases - collected_cases - canceled_cases) stored,
      claimed_by bigint not null references account,
      claimed_at timestamptz not null default now(),
      constraint no_more_than_claimed check (waiting_cases >= 0));
    create index claim_by_lot on claim (lot_id, id);
    create index claim_by_pantry on claim (pantry_id, id);
    create index claim_by_week on claim (pantry_id, week);
    create index claim_waiting on claim (id) where waiting_cases > 0
    """,
)

const add_cancellation = db.step(
  "add_cancellation",
  """
    alter table claim
      add canceled_at timestamptz,
      add canceled_by bigint references account
    """,
)

// This is only checked for a new claim, since a share may be lowered below what's been claimed.
const claim_fits_share = db_rules.on_insert(
  "claim_fits_share",
  "claim",
  """
    (select weekly_grams from share where share.pantry_id = new.pantry_id) >= (
      select sum((claim.cases - claim.canceled_cases) * lot.case_grams)
      from claim join lot on lot.id = claim.lot_id
      where claim.pantry_id = new.pantry_id and claim.week = new.week
        and lot.recalled_at is null)
    """,
)

// A claim that's filed under another week would escape claim_fits_share. This doesn't go by the
// time zone, so it allows a day on either side.
const claim_is_in_its_week = db_rules.on_insert(
  "claim_is_in_its_week",
  "claim",
  """
    extract(isodow from new.week) = 1
      and (new.claimed_at at time zone 'UTC')::date between new.week - 1 and new.week + 7
    """,
)

// recalled_lot_is_frozen misses a claim that's canceled from the start, since that leaves its lot's
// row alone.
const recalled_lot_takes_no_claim = db_rules.on_insert(
  "recalled_lot_takes_no_claim",
  "claim",
  "(select recalled_at is null from lot where lot.id = new.lot_id)",
)

const pickups_add_up = db_rules.always(
  "pickups_add_up",
  "claim",
  """
    collected_cases = (
      select coalesce(sum(pickup.cases), 0) from pickup where pickup.claim_id = claim.id)
    """,
)

const claim_is_final = db_rules.on_update(
  "claim_is_final",
  "claim",
  """
    new.lot_id = old.lot_id and new.pantry_id = old.pantry_id and new.week = old.week
      and new.cases = old.cases and new.canceled_cases >= old.canceled_cases
    """,
)

// A pickup has to be counted in its claim's row, so this refuses one from a recalled lot.
const recalled_claim_is_frozen = db_rules.on_update(
  "recalled_claim_is_frozen",
  "claim",
  "(select recalled_at is null from lot where lot.id = new.lot_id)",
)

const claim_is_kept = db_rules.on_delete("claim_is_kept", "claim", "false")

// ## pickup
//
// The claim's pickups_add_up ties these rows to their claim.

const create_pickup = db.step(
  "create_pickup",
  """
    create table pickup (
      id bigserial primary key,
      claim_id bigint not null references claim,
      cases bigint not null check (cases > 0),
      recorded_by bigint not null references account,
      collected_at timestamptz not null default now());
    create index pickup_by_claim on pickup (claim_id, id)
    """,
)

const pickup_is_final = db_rules.on_update("pickup_is_final", "pickup", "false")

const pickup_is_kept = db_rules.on_delete("pickup_is_kept", "pickup", "false")

// ## report

// An older build would leave a pantry that has only reported off the recall list.
const create_report = db.step(
  "create_report",
  """
    create table report (
      id bigserial primary key,
      lot_id bigint not null references lot,
      pantry_id bigint not null references pantry,
      reasons_told bigint not null check (reasons_told >= 0),
      held_cases bigint not null check (held_cases >= 0),
      destroyed_cases bigint not null check (destroyed_cases >= 0),
      returned_cases bigint not null check (returned_cases >= 0),
      given_out_cases bigint not null check (given_out_cases >= 0),
      note text,
      reported_by bigint not null references account,
      reported_at timestamptz not null default clock_timestamp());
    create index report_by_lot on report (lot_id, id);
    create index report_by_recipient on report (lot_id, pantry_id, id desc)
    """,
).block_rollback()

// A report that ran ahead of the lot's reasons would pass as having heard the next one.
const report_fits_lot = db_rules.on_insert(
  "report_fits_lot",
  "report",
  """
    (select recalled_at is not null from lot where lot.id = new.lot_id)
      and new.reasons_told
        <= 1 + (select count(*) from later_reason where later_reason.lot_id = new.lot_id)
      and new.held_cases + new.destroyed_cases + new.returned_cases + new.given_out_cases
        <= (select cases from lot where lot.id = new.lot_id)
    """,
)

const report_is_final = db_rules.on_update("report_is_final", "report", "false")

const report_is_kept = db_rules.on_delete("report_is_kept", "report", "false")

// ## time_zone

// Its one row is added by the first copy to start. An older build would serve in any zone.
const create_time_zone = db.step(
  "create_time_zone",
  """
    create table time_zone (
      is_only boolean primary key default true check (is_only),
      name text not null)
    """,
).block_rollback()

// ## Functions for searching

// Splits off each letter's marks, drops the accents, and joins what's left. Most names are
// ASCII, and passing over those makes a search several times faster.
const create_without_accents = db.step(
  "create_without_accents",
  """
    create function without_accents(words text) returns text
    language sql immutable parallel safe
    return case when octet_length(words) = length(words) then words
      else normalize(regexp_replace(normalize(words, nfd), '[\\u0300-\\u036f]', '', 'g'), nfc) end
    """,
)

// What a search compares. Spaces are joined last, since an accent may stand between two. Most
// names only need lowering, which is several times faster.
const create_search_form = db.step(
  "create_search_form",
  """
    create function search_form(words text) returns text
    language sql immutable parallel safe
    return case when words !~ '[^ -~]|  ' then lower(words)
      else regexp_replace(
        regexp_replace(
          translate(lower(without_accents(words)), '‘’“”‐‑‒–—―ς', '''''\"\"------σ'),
          '[\\t-\\r\\u0085\\u00a0\\u1680\\u2000-\\u200a\\u2028\\u2029\\u202f\\u205f\\u3000]',
          ' ', 'g'),
        '  +', ' ', 'g') end
    """,
).ignorable()

// ## Rules that are no longer in force

// This didn't allow for write-offs, so cases_add_up took its place.
const stock_adds_up = db_rules.always(
  "stock_adds_up",
  "lot",
  """
    cases - cases_left = (
      select coalesce(sum(claim.cases - claim.canceled_cases), 0) from claim
      where claim.lot_id = lot.id)
    """,
)

// ## The order of the steps

pub type Migrations {}

// At startup the server runs any of these that it hasn't run before.
pub Migrations is db.Schema {
  steps = [
    // Another app has another id, so neither starts on the other's database.
    db.app_id("f59b2eb8b4695462"),
    idempotency_sql.create_table,
    create_account,
    create_pantry,
    create_lot,
    add_recall,
    recalled_lot_is_frozen,
    create_share,
    create_claim,
    stock_adds_up,
    claim_fits_share,
    create_pickup,
    pickups_add_up,
    recalled_claim_is_frozen,
    add_cancellation,
    lot_is_kept,
    claim_is_kept,
    pickup_is_kept,
    pickup_is_final,
    claim_is_final,
    lot_is_final,
    recalled_lot_takes_no_claim,
    claim_is_in_its_week,
    create_later_reason,
    later_reason_follows_recall,
    later_reason_is_final,
    later_reason_is_kept,
    create_without_accents,
    create_write_off,
    write_offs_add_up,
    cases_add_up,
    db_rules.drop("stock_adds_up"),  // This follows cases_add_up, so one of them always holds.
    write_off_is_final,
    write_off_is_kept,
    later_reason_fits_cap,
    create_report,
    report_fits_lot,
    report_is_final,
    report_is_kept,
    index_recalled_lots,
    create_search_form,
    create_time_zone,
  ]
}
