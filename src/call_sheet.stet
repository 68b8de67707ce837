// Staff phone each pantry once, about all of the recalled lots that it hasn't settled.
import error
import format { Flat }
import json { Json }
import server/db { Tx }
import server/http
import server/verbs { Verbs }
import ./access { User }
import ./fields { ReasonCount }
import ./follow_up { FollowUp, LotCounts, Refusal }
import ./holdings { Holding }
import ./lots { Lot }
import ./pantries { Contact }

pub fn add_routes(edit router: http.Router<access.Credential>) {
  // The sheet is never paged, and one lot's reasons may take 400 KB, or more from before their cap.
  router.with(http.Options { memory: 1 << 30, cpu: 5s }, group => {
    group.query("GET /call-sheet", show_sheet)
  })
}

// How the sheet shows a holding, which is a lot to ask its pantry about.
data Topic is Json { lot_id: Int, collected_cases: Int, waiting_cases: Int, follow_up: FollowUp }

data Call is Json { pantry_id: Int, contact: Flat<Contact>, lots: List<Topic>, cases_at_risk: Int }

data Sheet is Json { pantries: List<Call>, lots: List<Lot> }

// How many reasons each of the sheet's lots has, by rising lot id.
type ReasonCounts = Map<Int, ReasonCount>

fn Topic.new(holding: Holding, counts: ReasonCounts) -> Topic {
  reasons = counts.get(holding.lot_id) else panic("only the sheet's lots are read")
  Topic {
    lot_id: holding.lot_id,
    collected_cases: holding.collected_cases,
    waiting_cases: holding.waiting_cases,
    follow_up: holding.progress(reasons),
  }
}

spec fn is_settled(holding: Holding, counts: ReasonCounts) -> Bool {
  counts.get(holding.lot_id) is some(reasons)
    and follow_up.settles(holding.standing, reasons, holding.collected_cases)
}

spec fn is_called(holding: Holding, calls: [Call]) -> Bool {
  any call in calls {
    call.pantry_id == holding.pantry_id
      and any topic in call.lots { topic.lot_id == holding.lot_id }
  }
}

// An empty list is refused, so that it can't be taken for every lot.
data Filter { lots: Text? = none }
Filter is http.Query { null_is_none = false }

const max_chosen_lots = 100

// Reads a list such as "4,1", and returns each id once, in rising order.
fn parse_lot_ids(list: Str) -> List<Int>? {
  var ids = Set<Int>()
  for word in list.split(',') { _ = ids.add(try word.bytes.parse_digits(10)) }
  if ids.size > max_chosen_lots { return none }
  ids.keys().sorted()
}

fn choose_lots(edit tx: Tx, filter: Filter) -> ReasonCounts {
  chosen = if filter.lots is some(list) {
    read_listed_lots(edit tx, list)
  } else {
    recalled = access.lots().where("recalled_at is not null")
    tx.all<LotCounts>("select * from {lots.counts(recalled)} as lot order by id")
  }

  Map.of(chosen, lot => (lot.id, lot.reasons))
}

fn read_listed_lots(edit tx: Tx, list: Str) -> List<LotCounts> {
  ids = error.check_field("lots", parse_lot_ids(list), "must be 1 to 100 ids, with commas between")
  listed = access.lots().where("id = any({ids})")
  found = tx.all<LotCounts>("select * from {lots.counts(listed)} as lot order by id")
  if found.size < ids.size { fail error.not_found() }
  if found.any(lot => not lot.is_recalled()) { fail Refusal.not_recalled.error() }
  found
}

// This isn't paged, so nobody can take a part of it for the whole. Its reads all see one moment,
// and no status is saved, so a report and a reason that arrive at once can't leave one out of date.
fn show_sheet(user: User, edit tx: Tx, filter: Filter) -> Sheet {
  // Nobody who was read is left off the sheet, unless they're settled.
  claim if succeeds {
    last choose_lots returned counts and every read_holdings returned found {
      every holding in found {
        is_settled(holding, counts) or is_called(holding, result.pantries)
      }
    }
  }

  counts = choose_lots(edit tx, filter)
  unsettled = find_unsettled(edit tx, user, counts)
  pantry_ids = Set.of(unsettled.map(holding => holding.pantry_id)).keys()
  contacts = pantries.find_contacts(user, edit tx, pantry_ids)

  Sheet {
    pantries: plan_calls(unsettled, counts, contacts),
    lots: lots.find_all(edit tx, Set.of(unsettled.map(holding => holding.lot_id)).keys()),
  }
}

const lots_per_read = 100

// Settled holdings pile up over the years, so they're dropped a few lots at a time.
fn find_unsettled(edit tx: Tx, user: User, counts: ReasonCounts) -> List<Holding> {
  claim if succeeds {
    every read_holdings returned found {
      every holding in found { is_settled(holding, counts) or result.has(holding) }
    }
  }

  claim if succeeds {
    every holding in result { not is_settled(holding, counts) }
  }

  var unsettled = List<Holding>()
  lot_ids = counts.keys()
  for some_ids in lot_ids.chunks(lots_per_read) {
    found = read_holdings(edit tx, user, some_ids)
    unsettled.append(found.filter(holding => Topic(holding, counts).follow_up.status != :settled))
  }

  unsettled
}

// Returns them by rising lot id.
fn read_holdings(edit tx: Tx, user: User, lot_ids: [Int]) -> List<Holding> {
  tx.all<Holding>("select * from {holdings.of_lots(user, lot_ids)} as holding order by lot_id")
}

fn plan_calls(
  unsettled: [Holding],
  counts: ReasonCounts,
  contacts: Map<Int, Contact>,
) -> List<Call> {
  claim every holding in unsettled { is_called(holding, result) }

  var calls = unsettled.group_by(holding => holding.pantry_id).map((pantry_id, own) => {
    contact = contacts.get(pantry_id) else panic("whoever sees a holding sees its pantry")
    topics = own.map(holding => Topic(holding, counts))
    cases_at_risk = topics.sum(topic => topic.follow_up.cases_at_risk())
    Call { pantry_id, contact: Flat(contact), lots: topics, cases_at_risk }
  })

  calls.sort_by(call => (-call.cases_at_risk, call.pantry_id))
  calls
}
