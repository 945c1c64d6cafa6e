// Why the verdicts are enough to say which rows earn a pair.
part of findings

// Some row above `end` has this result, and by its verdict earns the pair.
spec fn is_earned_before(
  end: Int,
  pair: Pair,
  given: Result,
  plan: Plan,
  verdicts: [Verdict],
) -> Bool {
  any at in 0..end {
    at < plan.rows.size
      and at < verdicts.size
      and plan.results[at] == given
      and verdicts[at] is :runnable
      and holds(plan.rows[at], pair)
  }
}

proof fn verdicts_tell_results(given: Result, plan: Plan, verdicts: [Verdict]) {
  require are_the_verdicts(verdicts, plan)

  claim every pair: Pair {
    has_result(pair, given, plan) == is_earned_before(plan.rows.size, pair, given, plan, verdicts)
  }
}
