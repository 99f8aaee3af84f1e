// Turns the rules that matched a node into its type.
import ./evidence { Match }

pub type Verdict = typed(Match) | ambiguous(List<Match>) | untyped

// All that was found out about one node. Its lists are in the order of the rules.
pub data Report { verdict: Verdict }

pub fn report_on(take matches: List<Match>) -> Report { Report { verdict: verdict_of(matches) } }

fn verdict_of(take survivors: List<Match>) -> Verdict {
  if survivors.size > 1 { return :ambiguous(survivors) }
  if survivors.pop() is some(only) { :typed(only) } else { :untyped }
}
