// What the loops over the rows have found so far.
part of findings

// Some row above `end` has this result, and by its verdict earns the pair.
spec fn is_earned_before(
  end: Int,
  pair: Pair,
  given: Result,
  plan: Plan,
  verdicts: [Verdict],
) -> Bool {
  any at in 0..end {
    at < plan.rows.size
      and at < verdicts.size
      and plan.results[at] == given
      and verdicts[at] is :runnable
      and holds(plan.rows[at], pair)
  }
}
