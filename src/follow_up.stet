// Decides which reports on a recalled lot are taken, and when a pantry is settled. These are plain
// functions of what was read.
import error
import format { Flat }
import json { Json }
import sql { Row }
import ./fields { CaseCount, ReasonCount }

// How many of a lot's reasons a pantry has heard, from the oldest, and what became of its cases.
pub data Tally is Json, Row {
  reasons_told: ReasonCount,
  held_cases: CaseCount,  // still at the pantry
  destroyed_cases: CaseCount,
  returned_cases: CaseCount,
  given_out_cases: CaseCount,
}

fn Tally.cases(self) -> Int {
  @held_cases + @destroyed_cases + @returned_cases + @given_out_cases
}

// What a report is measured against.
pub data LotCounts is Row { id: Int, cases: Int, reasons: ReasonCount }

// A recall gives a lot its first reason.
pub fn LotCounts.is_recalled(self) -> Bool { @reasons > 0 }

pub type Refusal = not_recalled | unknown_reason(reasons: Int) | over_lot(cases: Int)

pub fn Refusal.error(self) -> error.Error {
  match self {
    :not_recalled => error.conflict("The lot hasn't been recalled.", code: "not_recalled")
    :unknown_reason(reasons) =>
      error.conflict("Reasons for the lot's recall: {reasons}.", code: "unknown_reason")
    :over_lot(cases) => error.conflict("Cases in the whole lot: {cases}.", code: "over_lot")
  }
}

spec fn counted(tally: Tally) -> Int {
  tally.held_cases + tally.destroyed_cases + tally.returned_cases + tally.given_out_cases
}

pub spec fn fits(lot: LotCounts, tally: Tally) -> Bool {
  lot.reasons > 0 and tally.reasons_told <= lot.reasons and counted(tally) <= lot.cases
}

pub fn report_refusal(lot: LotCounts, tally: Tally) -> Refusal? {
  claim (result is none) == fits(lot, tally)
  claim (result is some(:not_recalled)) == (lot.reasons == 0)
  claim (result is some(:unknown_reason(_))) == (0 < lot.reasons < tally.reasons_told)

  if not lot.is_recalled() { return :not_recalled }
  if tally.reasons_told > lot.reasons { return :unknown_reason(lot.reasons) }
  if tally.cases() > lot.cases { return :over_lot(lot.cases) }
  none
}

pub type Status = untold | open | settled

// How far one pantry has got with one recalled lot.
pub data FollowUp is Json { standing: Flat<Tally>, unaccounted_cases: Size, status: Status }

pub fn FollowUp.cases_at_risk(self) -> Int { @standing.value.held_cases + @unaccounted_cases }

// The report covers every reason, accounts for every case that was collected, and holds none.
pub spec fn settles(standing: Tally, reasons: Int, collected_cases: Int) -> Bool {
  standing.reasons_told >= reasons
    and standing.destroyed_cases + standing.returned_cases + standing.given_out_cases
      >= collected_cases
    and standing.held_cases == 0
}

pub fn assess(reasons: ReasonCount, collected_cases: Int, standing: Tally) -> FollowUp {
  claim result.standing.value == standing
  claim result.unaccounted_cases == max(collected_cases - counted(standing), 0)
  claim (result.status == :untold) == (standing.reasons_told < reasons)
  claim (result.status == :settled) == settles(standing, reasons, collected_cases)

  unaccounted_cases = max(collected_cases - standing.cases(), 0)
  status: Status = if standing.reasons_told < reasons {
    :untold
  } else if standing.held_cases > 0 or unaccounted_cases > 0 {
    :open
  } else {
    :settled
  }

  FollowUp { standing: Flat(standing), unaccounted_cases, status }
}

pub data Totals is Json {
  held_cases: Int,
  destroyed_cases: Int,
  returned_cases: Int,
  given_out_cases: Int,
  unaccounted_cases: Int,
}

pub fn totals(all: [FollowUp]) -> Totals {
  Totals {
    held_cases: all.sum(one => one.standing.value.held_cases),
    destroyed_cases: all.sum(one => one.standing.value.destroyed_cases),
    returned_cases: all.sum(one => one.standing.value.returned_cases),
    given_out_cases: all.sum(one => one.standing.value.given_out_cases),
    unaccounted_cases: all.sum(one => one.unaccounted_cases),
  }
}
