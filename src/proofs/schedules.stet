// Lemmas for the claims in schedules.stet.
part of schedules

// A rule has only one cutoff, so that one says when it runs out.
proof fn runs_out_at(fiscal: Calendar, rule: Rule, trigger: Date, cutoff: Cutoff) {
  require cutoffs.is_cutoff(fiscal, rule, trigger, cutoff)
  claim every day: Date {
    has_run_out(fiscal, rule, trigger, day) == (cutoff.date < day)
  }

  prove every other: Cutoff {
    if cutoffs.is_cutoff(fiscal, rule, trigger, other) { other == cutoff }
  } by {
    cutoffs.cutoff_is_unique(fiscal, rule, trigger, other, cutoff)
  }
}
