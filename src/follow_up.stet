// Decides which reports on a recalled lot are taken. These are plain functions of what was read.
import error
import json { Json }
import sql { Row }
import ./fields { CaseCount, ReasonCount }

// How many of a lot's reasons a pantry has heard, from the oldest, and what became of its cases.
pub data Tally is Json, Row {
  reasons_told: ReasonCount,
  held_cases: CaseCount,  // still at the pantry
  destroyed_cases: CaseCount,
  returned_cases: CaseCount,
  given_out_cases: CaseCount,
}

fn Tally.cases(self) -> Int {
  @held_cases + @destroyed_cases + @returned_cases + @given_out_cases
}

// What a report is measured against. A lot has no reasons until it's recalled.
pub data LotCounts is Row { id: Int, cases: Int, reasons: ReasonCount }

pub type Refusal = not_recalled | unknown_reason(reasons: Int) | over_lot(cases: Int)

pub fn Refusal.error(self) -> error.Error {
  match self {
    :not_recalled => error.conflict("The lot hasn't been recalled.", code: "not_recalled")
    :unknown_reason(reasons) =>
      error.conflict("Reasons for the lot's recall: {reasons}.", code: "unknown_reason")
    :over_lot(cases) => error.conflict("Cases in the whole lot: {cases}.", code: "over_lot")
  }
}

spec fn counted(tally: Tally) -> Int {
  tally.held_cases + tally.destroyed_cases + tally.returned_cases + tally.given_out_cases
}

pub spec fn fits(lot: LotCounts, tally: Tally) -> Bool {
  lot.reasons > 0 and tally.reasons_told <= lot.reasons and counted(tally) <= lot.cases
}

pub fn report_refusal(lot: LotCounts, tally: Tally) -> Refusal? {
  claim (result is none) == fits(lot, tally)
  claim (result is some(:not_recalled)) == (lot.reasons == 0)
  claim (result is some(:unknown_reason(_))) == (0 < lot.reasons < tally.reasons_told)

  if lot.reasons == 0 { return :not_recalled }
  if tally.reasons_told > lot.reasons { return :unknown_reason(lot.reasons) }
  if tally.cases() > lot.cases { return :over_lot(lot.cases) }
  none
}
