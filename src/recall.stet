// Proves that a recall by `find_for` is wide enough: whatever it leaves out would be just as
// doubtful if that failure had never happened. None of this runs.
part of impact

// `without` is about the same comparisons as `recall`, except that the failure which was followed
// is gone, or has been replaced by a check or a calibration like it, such as one that passed.
pub spec fn is_without_failure(without: [Verdict], recall: Impact) -> Bool {
  (every verdict in recall.verdicts {
    rules.is_followed(verdict.comparison, recall.named)
      or soundness.has_verdict(without, verdict.comparison)
  })
    and every verdict in without {
      soundness.has_verdict(recall.verdicts, verdict.comparison) or any failure in recall.verdicts {
        rules.is_followed(failure.comparison, recall.named)
          and is_in_place_of(verdict.comparison, failure.comparison)
      }
    }
}

pub spec fn is_in_place_of(pass: Comparison, failure: Comparison) -> Bool {
  rules.subject(pass) == rules.subject(failure)
    and rules.is_calibration(pass) == rules.is_calibration(failure)
}

pub proof fn recall_has_all_that_the_failure_caused(recall: Impact, without: Impact, point: Point) {
  require is_without_failure(without.verdicts, recall)
  require rules.is_in_doubt(recall.verdicts, point), not rules.is_in_doubt(without.verdicts, point)
  claim rules.is_reached(recall.verdicts, recall.named, point)

  // Distrusting the standards whose doubt the recall leaves out is justified without the failure,
  // so the cautious reading of that lab distrusts them too.
  spec other = without.verdicts.map(verdict => Verdict {
    comparison: verdict.comparison,
    is_sound: not is_left_out(recall, rules.reference(verdict.comparison)),
  })

  prove every verdict in without.verdicts { soundness.has_verdict(other, verdict.comparison) }
  left_out_is_reached(recall, other)
  prove rules.are_justified(other)
  rules.wariness_keeps_chains(without.verdicts, other)
  spread.links_cover_what_is_reached(recall.links, recall.verdicts, recall.named)
}

spec fn is_left_out(recall: Impact, point: Point) -> Bool {
  rules.is_in_doubt(recall.verdicts, point) and not spread.any_covers(recall.links, point)
}

spec fn distrusts_what_is_left_out(other: [Verdict], recall: Impact) -> Bool {
  is_without_failure(other, recall) and every verdict in other {
    verdict.is_sound == not is_left_out(recall, rules.reference(verdict.comparison))
  }
}

proof fn left_out_is_reached(recall: Impact, other: [Verdict]) {
  require distrusts_what_is_left_out(other, recall)
  claim every point: Point {
    if is_left_out(recall, point) { rules.is_reached(other, none, point) }
  }

  prove every point: Point {
    every length: Int {
      if rules.is_traced(recall.verdicts, none, point, length)
          and not spread.any_covers(recall.links, point) {
        rules.is_traced(other, none, point, length)
      }
    }
  } by {
    chain_remains(recall, other, point, length)
  }
}

proof fn chain_remains(recall: Impact, other: [Verdict], point: Point, length: Int) {
  require distrusts_what_is_left_out(other, recall), not spread.any_covers(recall.links, point)
  require rules.is_traced(recall.verdicts, none, point, length)
  decreases length
  claim rules.is_traced(other, none, point, length)

  if recall.verdicts.first_where(
    verdict => rules.is_failure(verdict.comparison)
      and rules.reaches_back(recall.verdicts, verdict.comparison, point)
  ) is some(failure) {
    reach_back_remains(recall, other, failure, point)
    return
  }

  if recall.verdicts.first_where(
    verdict => rules.is_failure(verdict.comparison)
      and rules.failure_reaches(recall.verdicts, verdict, point)
  ) is some(failure) {
    run_forward_remains(recall, other, failure, point)
    return
  }

  if recall.verdicts.first_where(
    verdict => rules.passes_on(recall.verdicts, verdict.comparison, point)
      and rules.is_traced(recall.verdicts, none, rules.reference(verdict.comparison), length - 1)
  ) is some(calibration) {
    prove rules.is_calibration(calibration.comparison)
      and rules.runs_forward(recall.verdicts, calibration.comparison, point)

    // A chain reaches its standard, so it can't have been a sound recalibration.
    prove rules.is_reached(recall.verdicts, none, rules.reference(calibration.comparison))

    // The verdicts are consistent with that doubt.
    prove not calibration.is_sound
    run_forward_remains(recall, other, calibration, point)
    chain_remains(recall, other, rules.reference(calibration.comparison), length - 1)
  }
}

// A check that only counts without the failure would have been a link in the recall, unless it was
// an adjustment, which is then a nearer failure.
proof fn reach_back_remains(recall: Impact, other: [Verdict], failure: Verdict, point: Point) {
  require distrusts_what_is_left_out(other, recall), not spread.any_covers(recall.links, point)
  require recall.verdicts.has(failure), rules.is_failure(failure.comparison)
  require rules.reaches_back(recall.verdicts, failure.comparison, point)
  decreases (
    failure.comparison.date.year,
    failure.comparison.date.month,
    failure.comparison.date.day,
  )
  claim any verdict in other {
    rules.is_failure(verdict.comparison) and rules.reaches_back(other, verdict.comparison, point)
  }

  left_out_has_no_link(recall, point)
  if recall.verdicts.first_where(
    verdict => rules.is_failure(verdict.comparison)
      and verdict.comparison.date < failure.comparison.date
      and rules.reaches_back(recall.verdicts, verdict.comparison, point)
  ) is some(nearer) {
    reach_back_remains(recall, other, nearer, point)
    return
  }

  prove every pass in recall.verdicts {
    if pass.comparison.instrument == point.instrument
        and point.date < pass.comparison.date < failure.comparison.date {
      not rules.is_failure(pass.comparison)
        and rules.reaches_past(recall.verdicts, failure.comparison, pass.comparison)
        and rules.passes_on(recall.verdicts, pass.comparison, point)
    }
  }

  prove rules.reaches_back(other, failure.comparison, point)
}

// So would such a recalibration.
proof fn run_forward_remains(recall: Impact, other: [Verdict], start: Verdict, point: Point) {
  require distrusts_what_is_left_out(other, recall), not spread.any_covers(recall.links, point)
  require recall.verdicts.has(start), not rules.is_sound_recalibration(start)
  require rules.runs_forward(recall.verdicts, start.comparison, point)
  claim rules.runs_forward(other, start.comparison, point)
  claim soundness.has_verdict(other, start.comparison)
  claim if rules.is_calibration(start.comparison) {
    not spread.any_covers(recall.links, rules.reference(start.comparison))
  }

  left_out_has_no_link(recall, point)
  prove every later in recall.verdicts {
    if later.comparison.instrument == point.instrument
        and start.comparison.date < later.comparison.date < point.date {
      rules.runs_forward(recall.verdicts, later.comparison, point)
        and not rules.is_sound_recalibration(later)
        and not rules.is_followed(later.comparison, recall.named)
    }
  }
}

proof fn left_out_has_no_link(recall: Impact, point: Point) {
  require not spread.any_covers(recall.links, point)
  claim every verdict in recall.verdicts {
    if rules.is_followed(verdict.comparison, recall.named) {
      not rules.failure_reaches(recall.verdicts, verdict, point)
    }
  }

  claim every verdict in recall.verdicts {
    if rules.passes_on(recall.verdicts, verdict.comparison, point) {
      not spread.any_covers(recall.links, rules.reference(verdict.comparison))
    }
  }
}
