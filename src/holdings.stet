// Who has a lot, and what they last reported.
import sql { Row }
import ./access { User }
import ./fields { ReasonCount }
import ./follow_up { FollowUp, Tally }

// One pantry's part in one lot. The recall list and the call sheet are both made from these.
pub data Holding is Row {
  lot_id: Int,
  pantry_id: Int,
  claimed_cases: Int,
  collected_cases: Int,
  waiting_cases: Int,
  canceled_cases: Int,
  standing: Tally,  // its last report, or zeros
}

// Returns how far the pantry has got, if the lot has been recalled for this many reasons.
pub fn Holding.progress(self, reasons: ReasonCount) -> FollowUp {
  follow_up.assess(reasons, @collected_cases, @standing)
}

// Has a row for each pantry that has claimed or reported on one of these lots, if the user may see
// it.
pub fn of_lots(user: User, lot_ids: [Int]) -> sql.Rows<Holding> {
  """
    select lot_id, pantry_id,
      coalesce(claimed_cases, 0) as claimed_cases,
      coalesce(collected_cases, 0) as collected_cases,
      coalesce(waiting_cases, 0) as waiting_cases,
      coalesce(canceled_cases, 0) as canceled_cases,
      coalesce(reasons_told, 0) as reasons_told,
      coalesce(held_cases, 0) as held_cases,
      coalesce(destroyed_cases, 0) as destroyed_cases,
      coalesce(returned_cases, 0) as returned_cases,
      coalesce(given_out_cases, 0) as given_out_cases
    from (
      select claim.lot_id, claim.pantry_id,
        sum(claim.cases)::bigint as claimed_cases,
        sum(claim.collected_cases)::bigint as collected_cases,
        sum(claim.waiting_cases)::bigint as waiting_cases,
        sum(claim.canceled_cases)::bigint as canceled_cases
      from {access.visible_claims(user)} where claim.lot_id = any({lot_ids})
      group by claim.lot_id, claim.pantry_id
    ) as claimed
    full join (
      select distinct on (report.lot_id, report.pantry_id) report.*
      from {access.visible_reports(user)} where report.lot_id = any({lot_ids})
      order by report.lot_id, report.pantry_id, report.id desc
    ) as standing using (lot_id, pantry_id)
    """
}
