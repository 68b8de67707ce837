fn tally(told: ReasonCount, cases: [CaseCount; 4]) -> Tally {
  [held_cases, destroyed_cases, returned_cases, given_out_cases] = cases
  Tally { reasons_told: told, held_cases, destroyed_cases, returned_cases, given_out_cases }
}

// The lot has two reasons.
fn progress(collected: Int, standing: Tally) -> (Status, Int) {
  found = assess(2, collected, standing)
  (found.status, found.unaccounted_cases)
}

expect progress(0, tally(0, [0, 0, 0, 0])) == (:untold, 0)
expect progress(6, tally(1, [0, 1, 2, 3])) == (:untold, 0)
expect progress(6, tally(1, [1, 0, 0, 0])) == (:untold, 5)
expect progress(7, tally(2, [0, 1, 2, 3])) == (:open, 1)
expect progress(6, tally(2, [1, 9, 0, 0])) == (:open, 0)
expect progress(6, tally(2, [0, 1, 2, 3])) == (:settled, 0)
expect progress(0, tally(2, [0, 0, 0, 1])) == (:settled, 0)
