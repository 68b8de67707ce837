// Each scene is played in two worlds, which differ in one thing about North. South's manager then
// tries every route, and has to be sent the same bytes in both.
//
// Everyone may see how many cases a lot has left, so that's the same in both worlds.
import keys
import server/scenarios { anonymous }
import server/two_worlds
import ./scene {
  FoodBank, cancel, claim_cases, fake_keys, hand_over, pantry_body, pick_up, recall, report,
  set_share, with_server,
}

with scenarios
with Keys, keys.KeyChecks = fake_keys()

type Secret =
  | who_claimed
  | what_was_collected
  | which_was_canceled
  | who_handed_over
  | who_was_handed_to
  | share_size
  | contact
  | what_was_reported

fn expect_kept(secret: Secret) {
  two_worlds.run(with_server, worlds => {
    bank = FoodBank()
    [north, south, east] = ["North", "South", "East"].map(
      name => bank.add_pantry(name, share: 9000)
    ) else panic("there are three")
    lot = bank.add_lot(20)
    (first, second) = (north.reserve(lot, 2), north.reserve(lot, 2))
    souths = south.reserve(lot, 2)
    _ = pick_up(bank.warehouse, souths, 1)
    (shared_recall, other_recall) = (bank.add_lot(5), bank.add_lot(5))
    for id in [shared_recall, other_recall] { _ = recall(bank.warehouse, id) }
    _ = report(south.manager, shared_recall, south.id, told: 1, cases: [1, 0, 0, 0])

    (owner, outsiders) = (north.manager, [south.manager, anonymous()])
    _ = match secret {
      :who_claimed => worlds.secretly_either(
        owner,
        outsiders,
        () => claim_cases(north.manager, lot, 3),
        () => claim_cases(east.manager, lot, 3),
      )
      :what_was_collected =>
        worlds.secretly(owner, outsiders, () => pick_up(bank.warehouse, first, 2))
      :which_was_canceled => worlds.secretly_either(
        owner,
        outsiders,
        () => cancel(north.manager, first),
        () => cancel(north.manager, second),
      )
      :who_handed_over => worlds.secretly_either(
        owner,
        outsiders,
        () => hand_over(bank.coordinator, north.reserve(lot, 3), south.id),
        () => hand_over(bank.coordinator, east.reserve(lot, 3), south.id),
      )
      :who_was_handed_to => worlds.secretly_either(
        owner,
        outsiders,
        () => hand_over(bank.coordinator, souths, north.id),
        () => hand_over(bank.coordinator, souths, east.id),
      )
      :share_size =>
        worlds.secretly(owner, outsiders, () => set_share(bank.coordinator, north.id, 5000))
      :contact => worlds.secretly(owner, outsiders, () => {
        bank.coordinator.put("/pantries/{north.id}", pantry_body("North", phone: "555-0199"))
      })
      :what_was_reported => worlds.secretly_either(
        owner,
        outsiders,
        () => report(north.manager, shared_recall, north.id, told: 1, cases: [4, 1, 0, 0]),
        () => report(north.manager, other_recall, north.id, told: 0, cases: [0, 0, 1, 1]),
      )
    }

    worlds.also_get([
      "/claims?pantry_id={north.id}",
      "/claims?lot_id={lot}&limit=1",
      "/claims?waiting=true",
      "/lots/{shared_recall}/reports?limit=1",
      "/call-sheet?lots={shared_recall},{other_recall}",
    ])

    // Refusals could give it away too. The claim fits South's share only if North's isn't counted.
    for id in [first, second] { _ = cancel(south.manager, id) }
    _ = claim_cases(south.manager, lot, 7)
    for pantry in [north, south] {
      _ = report(south.manager, shared_recall, pantry.id, told: 1, cases: [5, 0, 0, 0])
    }
  })
}

test "a manager can't tell which other pantry made a claim" {
  set_time_limit(5m)
  expect_kept(:who_claimed)
}

test "a manager can't tell what another pantry has collected" {
  set_time_limit(5m)
  expect_kept(:what_was_collected)
}

test "a manager can't tell which claim another pantry canceled" {
  set_time_limit(5m)
  expect_kept(:which_was_canceled)
}

test "a manager can't tell which pantry a claim was handed over from" {
  set_time_limit(5m)
  expect_kept(:who_handed_over)
}

test "a manager can't tell which pantry their claim was handed to" {
  set_time_limit(5m)
  expect_kept(:who_was_handed_to)
}

test "a manager can't tell another pantry's share" {
  set_time_limit(5m)
  expect_kept(:share_size)
}

test "a manager can't tell another pantry's contact" {
  set_time_limit(5m)
  expect_kept(:contact)
}

test "a manager can't tell what another pantry has reported" {
  set_time_limit(5m)
  expect_kept(:what_was_reported)
}
