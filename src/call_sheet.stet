// Staff phone each pantry once, about all of the recalled lots that it hasn't settled.
import error
import format { Flat }
import json { Json }
import sql { Row }
import server/db { Tx }
import server/http
import server/verbs { Verbs }
import ./access { User }
import ./fields { ReasonCount }
import ./follow_up { FollowUp, LotCounts, Refusal, Tally }
import ./holdings
import ./lots { Lot }

pub fn add_routes(edit router: http.Router<access.Credential>) {
  // The sheet is never paged, and one lot's reasons may take 400 KB, or more from before their cap.
  router.with(http.Options { memory: 1 << 30, cpu: 5s }, group => {
    group.query("GET /call-sheet", show_sheet)
  })
}

data Contact is Json, Row { name: Text, contact_name: Text, phone: Text }

// A lot to ask a pantry about.
data Topic is Json { lot_id: Int, collected_cases: Int, waiting_cases: Int, follow_up: FollowUp }

data Call is Json { pantry_id: Int, contact: Flat<Contact>, lots: List<Topic>, cases_at_risk: Int }

data Sheet is Json { pantries: List<Call>, lots: List<Lot> }

// One recipient of one recalled lot.
data Recipient is Row {
  pantry_id: Int,
  lot_id: Int,
  reasons: ReasonCount,
  collected_cases: Int,
  waiting_cases: Int,
  standing: Tally,
}

fn Recipient.topic(self) -> Topic {
  Topic {
    lot_id: @lot_id,
    collected_cases: @collected_cases,
    waiting_cases: @waiting_cases,
    follow_up: follow_up.assess(@reasons, @collected_cases, @standing),
  }
}

spec fn is_settled(recipient: Recipient) -> Bool {
  follow_up.settles(recipient.standing, recipient.reasons, recipient.collected_cases)
}

spec fn is_called(recipient: Recipient, calls: [Call]) -> Bool {
  any call in calls {
    call.pantry_id == recipient.pantry_id
      and any topic in call.lots { topic.lot_id == recipient.lot_id }
  }
}

// An empty list is refused, so that it can't be taken for every lot.
data Filter { lots: Text? = none }
Filter is http.Query { null_is_none = false }

const max_chosen_lots = 100

// Reads a list such as "4,1", and returns each id once, in rising order.
fn parse_lot_ids(list: Str) -> List<Int>? {
  var ids = Set<Int>()
  for word in list.split(',') { _ = ids.add(try word.bytes.parse_digits(10)) }
  if ids.size > max_chosen_lots { return none }
  ids.keys().sorted()
}

fn choose_lots(edit tx: Tx, filter: Filter) -> List<Int> {
  list = filter.lots else return tx.all<Int>(
    "select id from {access.lots()} where recalled_at is not null order by id"
  )
  ids = error.check_field("lots", parse_lot_ids(list), "must be 1 to 100 ids, with commas between")
  found = tx.all<LotCounts>("select * from {lots.counts()} as lot where id = any({ids})")
  if found.size < ids.size { fail error.not_found() }
  if found.any(lot => not lot.is_recalled()) { fail Refusal.not_recalled.error() }
  ids
}

// This isn't paged, so nobody can take a part of it for the whole. Its reads all see one moment,
// and no status is saved, so a report and a reason that arrive at once can't leave one out of date.
fn show_sheet(user: User, edit tx: Tx, filter: Filter) -> Sheet {
  // Nobody who was read is left off the sheet, unless they're settled.
  claim if succeeds {
    every read_recipients returned found {
      every recipient in found {
        is_settled(recipient) or is_called(recipient, result.pantries)
      }
    }
  }

  lot_ids = choose_lots(edit tx, filter)
  unsettled = find_unsettled(edit tx, user, lot_ids)
  contacts =
    read_contacts(edit tx, user, Set.of(unsettled.map(recipient => recipient.pantry_id)).keys())

  Sheet {
    pantries: plan_calls(unsettled, contacts),
    lots: lots.find_all(edit tx, Set.of(unsettled.map(recipient => recipient.lot_id)).keys()),
  }
}

const lots_per_read = 100

// Settled recipients pile up over the years, so they're dropped a few lots at a time.
fn find_unsettled(edit tx: Tx, user: User, lot_ids: [Int]) -> List<Recipient> {
  claim if succeeds {
    every read_recipients returned found {
      every recipient in found { is_settled(recipient) or result.has(recipient) }
    }
  }

  claim if succeeds {
    every recipient in result { not is_settled(recipient) }
  }

  var unsettled = List<Recipient>()
  for some_ids in lot_ids.chunks(lots_per_read) {
    found = read_recipients(edit tx, user, some_ids)
    unsettled.append(found.filter(recipient => recipient.topic().follow_up.status != :settled))
  }

  unsettled
}

// Returns them by rising lot id.
fn read_recipients(edit tx: Tx, user: User, lot_ids: [Int]) -> List<Recipient> {
  // Without `materialized`, a lot's reasons would be counted again for each of its recipients.
  tx.all<Recipient>("""
    with counted as materialized (select * from {lots.counts()} as lot where id = any({lot_ids}))
    select holding.*, reasons
    from {holdings.of_lots(user, lot_ids)} as holding join counted on counted.id = holding.lot_id
    order by lot_id
    """)
}

data Pantry is Row { id: Int, contact: Contact }

fn read_contacts(edit tx: Tx, user: User, pantry_ids: [Int]) -> Map<Int, Contact> {
  found = tx.all<Pantry>("""
    select id, name, contact_name, phone
    from {access.visible_pantries(user)} where id = any({pantry_ids})
    """)

  Map.of(found, pantry => (pantry.id, pantry.contact))
}

fn plan_calls(unsettled: [Recipient], contacts: Map<Int, Contact>) -> List<Call> {
  claim every recipient in unsettled { is_called(recipient, result) }

  var calls = unsettled.group_by(recipient => recipient.pantry_id).map((pantry_id, own) => {
    contact = contacts.get(pantry_id) else panic("whoever sees a recipient sees its pantry")
    topics = own.map(recipient => recipient.topic())
    cases_at_risk = topics.sum(topic => topic.follow_up.cases_at_risk())
    Call { pantry_id, contact: Flat(contact), lots: topics, cases_at_risk }
  })

  calls.sort_by(call => (-call.cases_at_risk, call.pantry_id))
  calls
}
