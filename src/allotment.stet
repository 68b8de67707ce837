// Decides what a pantry may have. These are plain functions of what the ledger has read.
import error
import sql { Row }
import ./fields { CaseGrams, Cases, ShareGrams }

pub data Stock is Row { case_grams: CaseGrams, cases_left: Size, is_recalled: Bool }

// A pantry's share, and the weight that counts against it this week.
pub data Allowance { weekly_grams: ShareGrams, used_grams: Size }

// More may have been used than the share allows, if it was lowered during the week.
pub fn Allowance.remaining_grams(self) -> Int {
  claim result >= 0
  claim result == @weekly_grams - @used_grams or (result == 0 and @used_grams > @weekly_grams)

  max(@weekly_grams - @used_grams, 0)
}

// What the warehouse is holding for one claim.
pub data Held {
  lot_id: Int,
  pantry_id: Int,
  case_grams: CaseGrams,
  waiting_cases: Size,
  is_recalled: Bool,
}

pub type Refusal =
  | recalled
  | not_enough_stock(cases_left: Int)
  | over_share(remaining_grams: Int)
  | over_claim(waiting_cases: Int)
  | nothing_waiting
  | nothing_to_hand_over
  | same_pantry

pub fn Refusal.error(self) -> error.Error {
  match self {
    :recalled => error.conflict("The lot has been recalled.", code: "recalled")
    :not_enough_stock(cases) =>
      error.conflict("Cases left in the lot: {cases}.", code: "not_enough_stock")
    :over_share(grams) =>
      error.conflict("Grams left of this week's share: {grams}.", code: "over_share")
    :over_claim(cases) =>
      error.conflict("Cases waiting for this claim: {cases}.", code: "over_claim")
    :nothing_waiting =>
      error.conflict("The claim has no cases left to cancel.", code: "nothing_waiting")
    :nothing_to_hand_over =>
      error.conflict("The claim has no cases left to hand over.", code: "nothing_waiting")
    :same_pantry => error.conflict("The claim is already that pantry's.", code: "same_pantry")
  }
}

pub fn claim_refusal(stock: Stock, allowance: Allowance, cases: Cases) -> Refusal? {
  // A claim is granted exactly when the lot is safe, and it fits both the stock and the share.
  claim (result is none)
    == (not stock.is_recalled
      and cases <= stock.cases_left
      and allowance.used_grams + cases * stock.case_grams <= allowance.weekly_grams)

  // Nobody is told to try a smaller amount of unsafe food.
  claim (result is some(:recalled)) == stock.is_recalled

  // Any other refusal names the limit that was passed, and how much of it is left.
  claim if not stock.is_recalled and result is some(refusal) {
    if cases > stock.cases_left {
      refusal == :not_enough_stock(stock.cases_left)
    } else {
      refusal == :over_share(allowance.remaining_grams())
    }
  }

  if stock.is_recalled { return :recalled }
  if cases > stock.cases_left { return :not_enough_stock(stock.cases_left) }
  remaining = allowance.remaining_grams()
  if cases * stock.case_grams > remaining { return :over_share(remaining) }
  none
}

pub fn pickup_refusal(held: Held, cases: Cases) -> Refusal? {
  claim (result is none) == (not held.is_recalled and cases <= held.waiting_cases)
  claim (result is some(:recalled)) == held.is_recalled
  claim if not held.is_recalled and result is some(refusal) {
    refusal == :over_claim(held.waiting_cases)
  }

  if held.is_recalled { return :recalled }
  if cases > held.waiting_cases { return :over_claim(held.waiting_cases) }
  none
}

// A recalled lot's claims can't be canceled, so the amounts on its recall list never change.
pub fn cancel_refusal(held: Held) -> Refusal? {
  claim (result is none) == (not held.is_recalled and held.waiting_cases > 0)
  claim (result is some(:recalled)) == held.is_recalled

  if held.is_recalled { return :recalled }
  if held.waiting_cases == 0 { return :nothing_waiting }
  none
}

// The cases become a claim of the receiving pantry's, so they have to fit its allowance.
pub fn handover_refusal(held: Held, receiver_id: Int, allowance: Allowance) -> Refusal? {
  claim (result is none)
    == (receiver_id != held.pantry_id
      and not held.is_recalled
      and held.waiting_cases > 0
      and allowance.used_grams + held.waiting_cases * held.case_grams <= allowance.weekly_grams)

  claim (result is some(:same_pantry)) == (receiver_id == held.pantry_id)
  claim if receiver_id != held.pantry_id and result is some(refusal) {
    if held.is_recalled {
      refusal == :recalled
    } else if held.waiting_cases == 0 {
      refusal == :nothing_to_hand_over
    } else {
      refusal == :over_share(allowance.remaining_grams())
    }
  }

  // No pantry is handed food that it would have been refused, had the cases been on offer.
  claim if result is none and Cases.of(held.waiting_cases) is some(cases) {
    offer = Stock { case_grams: held.case_grams, cases_left: cases, is_recalled: held.is_recalled }
    claim_refusal(offer, allowance, cases) is none
  }

  if receiver_id == held.pantry_id { return :same_pantry }
  if held.is_recalled { return :recalled }
  if held.waiting_cases == 0 { return :nothing_to_hand_over }
  remaining = allowance.remaining_grams()
  if held.waiting_cases * held.case_grams > remaining { return :over_share(remaining) }
  none
}

pub fn write_off_refusal(stock: Stock, cases: Cases) -> Refusal? {
  claim (result is none) == (not stock.is_recalled and cases <= stock.cases_left)
  claim (result is some(:recalled)) == stock.is_recalled
  claim if not stock.is_recalled and result is some(refusal) {
    refusal == :not_enough_stock(stock.cases_left)
  }

  if stock.is_recalled { return :recalled }
  if cases > stock.cases_left { return :not_enough_stock(stock.cases_left) }
  none
}
