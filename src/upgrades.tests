// The server starts on a database that an older build left.
import keys
import sql
import server/db { Schema }
import server/scenarios
import server/test_db
import ./copies { start_copy }
import ./database
import ./main
import ./scene {
  FoodBank, admin, fake_keys, listed, outcome, reasons_in, recall, report, write_off,
}

with scenarios
with Keys, keys.KeyChecks = fake_keys()

// Each older build is named for what it lacked, and had run this many of the migrations.
table OldBuild           | migrations: Int {
  without_later_reasons  | 23
  without_cap_or_reports | 34
  without_kept_zone      | 40
}

// With `autostart` off, the scene starts its own copies.
fn OldBuild.upgrade(self, inserts: [Sql], autostart: Bool = true, scene: fn()) {
  steps = database.Migrations.steps[..@migrations]
  test_db.run(main.main, steps, autostart: autostart, inserts: inserts, scene)
}

const old_lots: Sql = """
  insert into lot (product, source, case_grams, cases, cases_left, recorded_by,
    recalled_at, recalled_by, recall_reason)
  values ('Beans', 'Hill Farm', 1000, 5, 5, 1, now(), 1, 'Wrong label'),
    ('Jalapeños', 'Hill Farm', 1000, 5, 5, 1, null, null, null)
  """

test "a lot that an older build recalled lists its one reason, and can get more" {
  OldBuild.without_later_reasons.upgrade([old_lots], () => {
    expect reasons_in(admin().get("/lots/1")) == ["Wrong label"]
    expect reasons_in(recall(admin(), 1, "Wrong label")) == ["Wrong label"]
    expect reasons_in(recall(admin(), 1, "Listeria")) == ["Wrong label", "Listeria"]
    expect reasons_in(admin().get("/lots/2")).is_empty()
  })
}

test "a lot that an older build recorded is found without its accent" {
  OldBuild.without_later_reasons.upgrade([old_lots], () => {
    expect admin().get("/lots?search=jalapeno").int_at("items.0.id") == 2
  })
}

test "a lot that an older build recorded has no cases written off, and can have some" {
  OldBuild.without_later_reasons.upgrade([old_lots], () => {
    for id in [1, 2] {
      expect admin().get("/lots/{id}").int_at("written_off_cases") == 0
    }

    expect write_off(FoodBank().warehouse, 2, 5).status() == 201
  })
}

// With these, lot 1 has 60 reasons.
const many_reasons: Sql = """
  insert into later_reason (lot_id, reason, given_by)
  select 1, 'Danger ' || n, 1 from generate_series(2, 60) n
  """

test "a lot that had over 50 reasons before the cap keeps them, and gets no more" {
  OldBuild.without_cap_or_reports.upgrade([old_lots, many_reasons], () => {
    expect outcome(recall(admin(), 1, "Glass")) == "too_many_reasons"
    expect reasons_in(recall(admin(), 1, "Danger 60")).size == 60
  })
}

test "a lot that an older build recalled is followed up like any other" {
  OldBuild.without_cap_or_reports.upgrade([old_lots, many_reasons], () => {
    north = FoodBank().add_pantry("North")
    expect outcome(report(north.manager, 1, north.id, 61, [0, 1, 0, 0])) == "unknown_reason"
    for (told, status) in [(59, "untold"), (60, "settled")] {
      expect report(north.manager, 1, north.id, told, [0, 1, 0, 0]).status() == 201
      expect admin().get("/lots/1/recipients").text_at("recipients.0.follow_up.status") == status
    }
  })
}

test "a database from before zones were kept serves its data, and keeps the next copy's zone" {
  old_lot: Sql = """
    insert into lot (product, source, case_grams, cases, cases_left, recorded_by)
    values ('Joe’s  beans', 'Hill Farm', 1000, 5, 5, 1)
    """
  OldBuild.without_kept_zone.upgrade([old_lot], autostart: false, () => {
    expect start_copy(scenarios.port, "America/Chicago").serves()
    expect listed(admin(), "/lots?search=joe's%20beans") == [1]
    expect start_copy(9001, "UTC").is_refused_naming(["America/Chicago", "UTC"])
  })
}
