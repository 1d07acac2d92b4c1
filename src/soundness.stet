// Settles which of a lab's comparisons can be relied on.
import ./periods { Verdict }
import ./records { Comparison }
import ./rules
import ./spread { Link, Spread }
import ./timeline { Point }

pub spec fn has_verdict(verdicts: [Verdict], comparison: Comparison) -> Bool {
  any verdict in verdicts { verdict.comparison == comparison }
}

// Decides which comparisons are sound. That depends on where doubt reaches, which depends in turn
// on which comparisons are sound. So this starts by relying on none, and in each round accepts
// those whose standards are clear even so. Starting from the other end would let a standard be
// cleared by a check against the very gauge that it had calibrated wrongly.
//
// A round can only add to the sound comparisons, so the rounds end. The last one's links are
// returned with the verdicts.
pub fn judge(comparisons: [Comparison]) -> (List<Verdict>, List<Link>) {
  claim terminates
  claim every verdict in result.0 { comparisons.has(verdict.comparison) }
  claim every comparison in comparisons { has_verdict(result.0, comparison) }
  claim rules.are_consistent(result.0) and rules.is_all_doubt_reached(result.0)
  claim rules.are_justified(result.0) and rules.are_cautious(result.0)
  claim spread.are_all_links(result.1, result.0, none)
  claim every point: Point {
    spread.any_covers(result.1, point) == rules.is_in_doubt(result.0, point)
  }

  sorted = comparisons.sorted_by(spread.use_of_standard)
  var verdicts = sorted.map(comparison => Verdict { comparison, is_sound: false })
  loop {
    decreases verdicts.count(verdict => not verdict.is_sound)

    // No round relies on a comparison that a later round, or any justified reading, would distrust.
    invariant are_sound_ones_clear(verdicts) and rules.are_cautious(verdicts)

    Spread { links, is_reached } = spread.spread(verdicts, none)
    proof spread.links_cover_what_is_reached(links, verdicts, none)
    if every at, verdict in verdicts { verdict.is_sound == not is_reached[at] } {
      proof links_cover_the_doubt(verdicts, links)
      return (verdicts, links)
    }

    spec before = verdicts
    for at, edit verdict in verdicts { verdict.is_sound = not is_reached[at] }
    proof round_adds_sound_ones(before, verdicts)

    // What a round accepts was cleared by earlier rounds alone, and so never by itself.
    proof round_stays_cautious(before, verdicts)
  }
}

spec fn are_sound_ones_clear(verdicts: [Verdict]) -> Bool {
  every verdict in verdicts {
    if verdict.is_sound {
      not rules.is_reached(verdicts, none, rules.reference(verdict.comparison))
    }
  }
}

// A round accepts the comparisons whose standards no chain reached before it.
spec fn is_round(before: [Verdict], after: [Verdict]) -> Bool {
  before.size == after.size and every at, verdict in after {
    verdict.comparison == before[at].comparison
      and verdict.is_sound
        == not rules.is_reached(before, none, rules.reference(verdict.comparison))
  }
}

proof fn round_adds_sound_ones(before: [Verdict], after: [Verdict]) {
  require is_round(before, after), are_sound_ones_clear(before)
  require any at, verdict in before { verdict.is_sound != after[at].is_sound }
  claim are_sound_ones_clear(after)
  claim after.count(verdict => not verdict.is_sound) < before.count(verdict => not verdict.is_sound)

  rules.wariness_keeps_chains(before, after)
}

// A justified reading relies on all that `before` does. So any chain that it has, `before` has too,
// and the round doesn't accept what that chain reaches.
proof fn round_stays_cautious(before: [Verdict], after: [Verdict]) {
  require is_round(before, after), rules.are_cautious(before)
  claim rules.are_cautious(after)

  prove every other: List<Verdict> {
    if rules.have_same_comparisons(after, other) and rules.are_justified(other) {
      rules.is_warier(after, other)
    }
  } by {
    rules.wariness_keeps_chains(before, other)
  }
}

// Once a round changes no verdict, its links cover just what the rules put in doubt.
proof fn links_cover_the_doubt(verdicts: [Verdict], links: [Link]) {
  require spread.are_all_links(links, verdicts, none)
  require every verdict in verdicts {
    verdict.is_sound == not spread.any_covers(links, rules.reference(verdict.comparison))
  }

  claim every point: Point {
    spread.any_covers(links, point) == rules.is_in_doubt(verdicts, point)
  }
}
