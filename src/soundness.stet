// Settles which of a lab's comparisons can be relied on.
import ./periods { Verdict }
import ./records { Comparison }
import ./rules
import ./spread { Link, Spread }
import ./timeline { Point }

pub spec fn has_verdict(verdicts: [Verdict], comparison: Comparison) -> Bool {
  any verdict in verdicts { verdict.comparison == comparison }
}

// Decides which comparisons are sound. That depends on where doubt reaches, which depends in turn
// on which comparisons are sound. So this starts by relying on none, and in each round accepts
// those whose standards are clear even so. Starting from the other end would let a standard be
// cleared by a check against the very gauge that it had calibrated wrongly.
//
// A round can only add to the sound comparisons, so the rounds end. The last one's links are
// returned with the verdicts.
pub fn judge(comparisons: [Comparison]) -> (List<Verdict>, List<Link>) {
  claim every verdict in result.0 { comparisons.has(verdict.comparison) }
  claim every comparison in comparisons { has_verdict(result.0, comparison) }
  claim rules.are_consistent(result.0)
  claim spread.are_all_links(result.1, result.0, none)
  claim every point: Point {
    spread.any_covers(result.1, point) == rules.is_in_doubt(result.0, point)
  }

  sorted = comparisons.sorted_by(spread.use_of_standard)
  var verdicts = sorted.map(comparison => Verdict { comparison, is_sound: false })
  loop {
    Spread { links, is_reached } = spread.spread(verdicts, none)
    if every at, verdict in verdicts { verdict.is_sound == not is_reached[at] } {
      proof links_cover_the_doubt(verdicts, links)
      return (verdicts, links)
    }

    for at, edit verdict in verdicts { verdict.is_sound = not is_reached[at] }
  }
}

// Once a round changes no verdict, its links cover just what the rules put in doubt.
proof fn links_cover_the_doubt(verdicts: [Verdict], links: [Link]) {
  require spread.are_all_links(links, verdicts, none)
  require every verdict in verdicts {
    verdict.is_sound == not spread.any_covers(links, rules.reference(verdict.comparison))
  }

  claim every point: Point {
    spread.any_covers(links, point) == rules.is_in_doubt(verdicts, point)
  }
}
