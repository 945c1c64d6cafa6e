// Why the report's counts are right, and its covered pairs can be run.
part of report

proof fn runnable_rows_can_be_completed(plan: Plan, verdicts: [Verdict]) {
  require verdicts.size == plan.rows.size
  require every at, row in plan.rows { is_fair_verdict(verdicts[at], row, plan.rules()) }

  claim every at, row in plan.rows {
    if verdicts[at] is :runnable { can_be_completed(row, plan.rules()) }
  }
}

proof fn covered_pairs_can_be_run(plan: Plan, verdicts: [Verdict]) {
  require are_the_verdicts(verdicts, plan)
  require every at, row in plan.rows { is_fair_verdict(verdicts[at], row, plan.rules()) }

  claim every pair: Pair {
    if is_covered(plan.rows, plan.rules(), pair) { is_in_a_runnable_row(pair, plan) }
  }
}

proof fn counts_are_exact(plan: Plan, measured: Set<Pair>, uncovered: Set<Pair>) {
  require are_the_covered_pairs(measured, plan)
  require every pair in plan.forbidden { not measured.has(pair) }
  require every pair: Pair { uncovered.has(pair) == is_uncovered(pair, plan) }

  claim every covered: Set<Pair> {
    if are_the_covered_pairs(covered, plan) { measured.size == covered.size }
  }

  claim every allowed: Set<Pair> {
    if are_the_allowed_pairs(allowed, plan) { measured.size + uncovered.size == allowed.size }
  } by {
    set_sizes_add_up(measured, uncovered, allowed)
  }

  // The plan is well formed, so no row covers a pair that the total leaves out.
  prove every pair in measured { is_allowed_pair(pair, plan.rules()) }
}

proof fn set_sizes_add_up(a: Set<Pair>, b: Set<Pair>, whole: Set<Pair>) {
  require every pair in a { not b.has(pair) }
  require every pair: Pair { whole.has(pair) == (a.has(pair) or b.has(pair)) }

  claim a.size + b.size == whole.size

  sizes_add_up(a.keys(), b.keys(), whole.keys())
}

proof fn sizes_add_up(a: [Pair], b: [Pair], whole: [Pair]) {
  require a.all_distinct(pair => pair) and b.all_distinct(pair => pair)
  require whole.all_distinct(pair => pair) and every pair in a { not b.has(pair) }
  require every pair: Pair { whole.has(pair) == (a.has(pair) or b.has(pair)) }

  claim a.size + b.size == whole.size

  pigeonhole(a + b, pair => pair, whole)
  pigeonhole(whole, pair => pair, a + b)
}
