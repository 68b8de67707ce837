// These go around the routes, as a later mistake might, to show that the database refuses too.
import keys
import sql
import server/scenarios { day, move_clock }
import server/test_db
import ./scene { FoodBank, fake_keys, pick_up, recall, with_server }

with scenarios
with Keys, keys.KeyChecks = fake_keys()

// Lots 1 and 2 each had five cases of 1 kg, and lot 2 is recalled. Claims 1 and 2 are pantry 1's,
// for two cases of each, and it has collected one of each. It has 2 kg of its share left.
fn with_history(scene: fn()) {
  with_server(() => {
    bank = FoodBank()
    north = bank.add_pantry("North", share: 4000)
    _ = bank.add_pantry("South", share: 9000)
    for _ in 0..2 {
      _ = pick_up(bank.warehouse, north.reserve(bank.add_lot(5), 2), 1)
    }

    _ = recall(bank.warehouse, 2)
    scene()
  })
}

// Runs the statements in one transaction. Returns "saved", or the rule that refused them.
fn verdict(statements: [Sql]) -> Text {
  with db.Pool = db.new_pool(), db.Db = test_db.of_scene() {
    db.transaction(
      tx => for statement in statements { tx.execute(db.unchecked(statement)) }
    ) catch e {
      if e.cause is :constraint(name) { return copy name }
      detail = "{e.detail()}"
      return copy detail.trim_prefix("it broke the rule ")
    }
  }

  "saved"
}

fn insert_claim(lot_id: Int, pantry_id: Int, cases: Int) -> Sql {
  """
    insert into claim (lot_id, pantry_id, week, cases, claimed_by)
    values ({lot_id}, {pantry_id}, '2027-03-01', {cases}, 1)
    """
}

fn whole_claim(lot_id: Int, pantry_id: Int, cases: Int) -> Text {
  verdict([
    "update lot set cases_left = cases_left - {cases} where id = {lot_id}",
    insert_claim(lot_id, pantry_id, cases),
  ])
}

fn insert_pickup(claim_id: Int, cases: Int) -> Sql {
  "insert into pickup (claim_id, cases, recorded_by) values ({claim_id}, {cases}, 1)"
}

fn whole_pickup(claim_id: Int, cases: Int) -> Text {
  verdict([
    "update claim set collected_cases = collected_cases + {cases} where id = {claim_id}",
    insert_pickup(claim_id, cases),
  ])
}

test "the database refuses a claim past the stock or the share" {
  with_history(() => {
    expect whole_claim(lot_id: 1, pantry_id: 2, cases: 4) == "stock_in_range"
    expect verdict([insert_claim(lot_id: 1, pantry_id: 2, cases: 1)]) == "cases_add_up"
    expect whole_claim(lot_id: 1, pantry_id: 1, cases: 3) == "claim_fits_share"
    expect whole_claim(lot_id: 1, pantry_id: 1, cases: 2) == "saved"
  })
}

// Pantry 1's share has room for these three cases in any week but this one.
fn claim_in_week(week: Str) -> Text {
  verdict([
    "update lot set cases_left = cases_left - 3 where id = 1",
    """
      insert into claim (lot_id, pantry_id, week, cases, claimed_by)
      values (1, 1, {week}::text::date, 3, 1)
      """,
  ])
}

test "the database refuses a claim that escapes its share by naming another week" {
  with_history(() => {
    expect claim_in_week("2027-03-01") == "claim_fits_share"
    for week in ["2027-02-15", "2027-02-28", "2027-03-02", "2027-03-08"] {
      expect claim_in_week(week) == "claim_is_in_its_week"
    }

    move_clock(day)
    expect claim_in_week("2027-02-22") == "claim_is_in_its_week"
    move_clock(day * 6)
    expect claim_in_week("2027-03-08") == "saved"
  })
}

test "the database refuses a pickup past the claim" {
  with_history(() => {
    expect whole_pickup(claim_id: 1, cases: 2) == "no_more_than_claimed"
    expect verdict([insert_pickup(claim_id: 1, cases: 1)]) == "pickups_add_up"
    expect verdict(["update claim set canceled_cases = 2 where id = 1"]) == "no_more_than_claimed"
    expect whole_pickup(claim_id: 1, cases: 1) == "saved"
  })
}

test "the database keeps a recalled lot frozen" {
  with_history(() => {
    expect whole_claim(lot_id: 2, pantry_id: 2, cases: 1) == "recalled_lot_is_frozen"
    expect whole_pickup(claim_id: 2, cases: 1) == "recalled_claim_is_frozen"
    expect verdict([
      "update lot set recalled_at = null, recalled_by = null, recall_reason = null where id = 2",
    ]) == "recalled_lot_is_frozen"
  })
}

test "the database keeps what a recall needs" {
  with_history(() => {
    expect whole_claim(lot_id: 1, pantry_id: 2, cases: 1) == "saved"
    expect verdict([
      "update lot set cases_left = cases_left + 1 where id = 1",
      "delete from claim where id = 3",
    ]) == "claim_is_kept"
    expect verdict([
      "update claim set collected_cases = 0 where id = 1",
      "delete from pickup where claim_id = 1",
    ]) == "pickup_is_kept"
    expect verdict([
      "update claim set collected_cases = 2 where id = 1",
      "update pickup set cases = 2 where claim_id = 1",
    ]) == "pickup_is_final"
    expect verdict(["update claim set pantry_id = 2 where id = 1"]) == "claim_is_final"
  })
}

test "the database keeps a lot as it was recorded, whether or not it has been claimed" {
  with_history(() => {
    expect verdict([
      """
        insert into lot (product, source, case_grams, cases, cases_left, recorded_by)
        values ('Beans', 'Hill Farm', 1000, 5, 5, 1)
        """,
    ]) == "saved"

    for id in [1, 3] {
      expect verdict(["update lot set product = 'Rice' where id = {id}"]) == "lot_is_final"
      expect verdict(["update lot set source = 'Dale Farm' where id = {id}"]) == "lot_is_final"
      expect verdict(["update lot set case_grams = 999 where id = {id}"]) == "lot_is_final"
      expect verdict([
        "update lot set cases = cases + 1, cases_left = cases_left + 1 where id = {id}",
      ]) == "lot_is_final"
    }

    expect verdict(["update lot set id = 4 where id = 3"]) == "lot_is_final"
    expect verdict(["delete from lot where id = 3"]) == "lot_is_kept"
  })
}

fn insert_canceled_claim(lot_id: Int) -> Sql {
  """
    insert into claim (lot_id, pantry_id, week, cases, canceled_cases, claimed_by)
    values ({lot_id}, 1, '2027-03-01', 1, 1, 1)
    """
}

test "the database refuses a claim on a recalled lot, even one that takes no cases" {
  with_history(() => {
    expect verdict([insert_canceled_claim(lot_id: 2)]) == "recalled_lot_takes_no_claim"
    expect verdict([insert_canceled_claim(lot_id: 1)]) == "saved"
  })
}

fn insert_reason(lot_id: Int) -> Sql {
  "insert into later_reason (lot_id, reason, given_by) values ({lot_id}, 'Glass', 1)"
}

test "the database keeps each reason for a recall" {
  with_history(() => {
    expect verdict([insert_reason(lot_id: 1)]) == "later_reason_follows_recall"
    expect verdict([insert_reason(lot_id: 2)]) == "saved"
    expect verdict(["update later_reason set reason = 'Dents'"]) == "later_reason_is_final"
    expect verdict(["delete from later_reason"]) == "later_reason_is_kept"
    expect verdict(["update lot set recall_reason = 'Dents' where id = 2"])
      == "recalled_lot_is_frozen"
  })
}

test "the database refuses a lot's 51st reason" {
  with_history(() => {
    expect verdict(List.filled_by(49, _ => insert_reason(lot_id: 2))) == "saved"
    expect verdict([insert_reason(lot_id: 2)]) == "later_reason_fits_cap"
  })
}

fn count_write_off(lot_id: Int, cases: Int) -> Sql {
  """
    update lot
    set cases_left = cases_left - {cases}, written_off_cases = written_off_cases + {cases}
    where id = {lot_id}
    """
}

fn insert_write_off(lot_id: Int, cases: Int) -> Sql {
  """
    insert into write_off (lot_id, cases, reason, written_off_by)
    values ({lot_id}, {cases}, 'Mold', 1)
    """
}

fn whole_write_off(lot_id: Int, cases: Int) -> Text {
  verdict([count_write_off(lot_id, cases), insert_write_off(lot_id, cases)])
}

test "the database refuses a write-off that's uncounted, or of claimed or recalled cases" {
  with_history(() => {
    expect whole_write_off(lot_id: 1, cases: 4) == "stock_in_range"
    expect whole_write_off(lot_id: 2, cases: 1) == "recalled_lot_is_frozen"
    expect verdict([insert_write_off(lot_id: 1, cases: 1)]) == "write_offs_add_up"
    expect verdict([count_write_off(lot_id: 1, cases: 1)]) == "write_offs_add_up"
    expect verdict([
      "update lot set written_off_cases = 1 where id = 1",
      insert_write_off(lot_id: 1, cases: 1),
    ]) == "cases_add_up"
    expect whole_write_off(lot_id: 1, cases: 3) == "saved"
  })
}

test "the database keeps a write-off final" {
  with_history(() => {
    expect whole_write_off(lot_id: 1, cases: 1) == "saved"
    expect verdict(["update write_off set reason = 'Dents'"]) == "write_off_is_final"
    expect verdict([count_write_off(lot_id: 1, cases: -1), "delete from write_off"])
      == "write_off_is_kept"
  })
}

// It has this many cases held, and one of each other kind.
fn insert_report(lot_id: Int, told: Int, held: Int) -> Sql {
  """
    insert into report (lot_id, pantry_id, reasons_told, held_cases, destroyed_cases,
      returned_cases, given_out_cases, reported_by)
    values ({lot_id}, 1, {told}, {held}, 1, 1, 1, 1)
    """
}

test "the database refuses a report that doesn't fit its lot, and keeps the others final" {
  with_history(() => {
    expect verdict([insert_report(lot_id: 1, told: 0, held: 0)]) == "report_fits_lot"
    expect verdict([insert_report(lot_id: 2, told: 2, held: 0)]) == "report_fits_lot"
    expect verdict([insert_report(lot_id: 2, told: 1, held: 3)]) == "report_fits_lot"
    expect verdict([insert_report(lot_id: 2, told: 1, held: 2)]) == "saved"
    expect verdict(["update report set held_cases = 0"]) == "report_is_final"
    expect verdict(["delete from report"]) == "report_is_kept"
  })
}
