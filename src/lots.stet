// Warehouse staff record lots. A lot is a batch of one product from one source, in equal cases.
import error
import json { Json }
import sql { Row }
import unicode
import server/db { Page, Tx }
import server/http { Created }
import server/row
import server/row_ids { Id }
import server/verbs { Verbs }
import ./access { Lots, User, Warehouse }
import ./fields { CaseGrams, Cases, Name, Paging }
import ./follow_up { LotCounts }
import ./changes

pub fn add_routes(edit router: http.Router<access.Credential>) {
  router.query("GET /lots", list_lots)
  router.query("GET /lots/:id", show_lot)
  changes.add(edit router, "POST /lots", record_lot)
}

pub data Lot is Json, Row {
  id: Id<Lots>,
  product: Text,
  source: Text,
  case_grams: Int,
  cases: Int,
  cases_left: Int,  // neither claimed nor written off
  written_off_cases: Int,
  recorded_at: Moment,
  recalled_at: Moment?,
  recall_reason: Text?,
  recall_reasons: List<Text>,  // oldest first
}

fn lots_with_reasons() -> sql.Rows<Lot> {
  """
    select id, product, source, case_grams, cases, cases_left, written_off_cases, recorded_at,
      recalled_at, recall_reason,
      array_remove(array[recall_reason], null) || array(
        select reason from {access.later_reasons()}
        where later_reason.lot_id = lot.id order by later_reason.id) as recall_reasons
    from {access.lots()}
    """
}

pub fn find(edit tx: Tx, id: Int) -> Lot { error.found(tx.find<Lot>(lots_with_reasons(), id)) }

pub fn find_all(edit tx: Tx, ids: [Int]) -> List<Lot> {
  tx.all<Lot>("select * from {lots_with_reasons()} as lot where id = any({ids}) order by id")
}

// Counts each lot's reasons without reading them, since they may be long.
pub fn counts(chosen: sql.Rows<Lots>) -> sql.Rows<LotCounts> {
  """
    select id, cases,
      num_nonnulls(recall_reason) + (
        select count(*) from {access.later_reasons()} where later_reason.lot_id = lot.id) as reasons
    from {chosen}
    """
}

pub fn find_counts(edit tx: Tx, id: Int) -> LotCounts {
  error.found(tx.find<LotCounts>(counts(access.lots()), id))
}

// It may be as long as a name, without the white space that a search ignores.
type Search = Text
  where 1 <= unicode.words(it).join(" ").char_count() <= 200, "must have 1 to 200 characters"

data Filter is http.Query { search: Search? = none, available: Bool = false }

fn list_lots(_: User, edit tx: Tx, filter: Filter, paging: Paging) -> Page<Lot> {
  var rows = lots_with_reasons()
  if filter.available { rows = rows.where("cases_left > 0 and recalled_at is null") }
  if filter.search is some(words) {
    // In a subquery, the words are put in form once, and not again for each lot.
    rows = rows.where("""
      (strpos(search_form(product), (select trim(search_form({words})))) > 0
        or strpos(search_form(source), (select trim(search_form({words})))) > 0)
      """)
  }

  tx.page<Lot>(rows, "id desc", paging.page())
}

fn show_lot(_: User, edit tx: Tx, id: Int) -> Lot { find(edit tx, id) }

data NewLot is Json { product: Name, source: Name, case_grams: CaseGrams, cases: Cases }

fn record_lot(staff: Warehouse, edit tx: Tx, new: NewLot) -> Created<Lot> {
  id = row.required(tx.execute_one<Int>("""
    insert into {access.lots_to_record(staff)}
      (product, source, case_grams, cases, cases_left, recorded_by)
    values ({new.product}, {new.source}, {new.case_grams}, {new.cases}, {new.cases},
      {staff.user.account.id})
    returning id
    """))

  Created(find(edit tx, id))
}
