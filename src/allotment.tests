const beans = Stock { case_grams: 1000, cases_left: 5, is_recalled: false }

fn share(weekly_grams: ShareGrams, used: Size = 0) -> Allowance {
  Allowance { weekly_grams, used_grams: used }
}

expect claim_refusal(beans, share(5000), 5) is none
expect claim_refusal(beans, share(9000), 6) == :not_enough_stock(5)
expect claim_refusal(beans, share(5000, used: 1), 5) == :over_share(4999)
expect claim_refusal(beans, share(0), 1) == :over_share(0)
expect claim_refusal(beans, share(1000, used: 3000), 1) == :over_share(0)
expect claim_refusal(Stock { ..beans, is_recalled: true }, share(5000), 1) == :recalled
