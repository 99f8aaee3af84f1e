// Turns the rules that matched a node into its type.
import ./evidence { Match }
import ./rules { Rule }

pub type Verdict = typed(Match) | ambiguous(List<Match>) | untyped

// A rule that matched, and the names of the matching rules that took its type away.
pub data Overridden { loser: Match, winners: List<Text> }

// All that was found out about one node. Its lists are in the order of the rules.
pub data Report { verdict: Verdict, overridden: List<Overridden>, helpers: List<Match> }

pub fn report_on(rules: [Rule], matches: [Match]) -> Report {
  helpers = matches.filter(found => rules[found.rule].is_helper)
  survivors = matches.filter(found => {
    not rules[found.rule].is_helper and not is_overridden(rules, matches, found.name)
  })

  losers = matches.filter(found => is_overridden(rules, matches, found.name))
  overridden = losers.map(loser => {
    winners = matches.filter(other => rules[other.rule].overrides.has(loser.name))
    Overridden { loser, winners: winners.map(winner => winner.name) }
  })

  Report { verdict: verdict_of(survivors), overridden, helpers }
}

// Whether one of a node's matches takes the type `name` away from it.
pub fn is_overridden(rules: [Rule], matches: [Match], name: Str) -> Bool {
  matches.any(other => rules[other.rule].overrides.has(name))
}

fn verdict_of(take survivors: List<Match>) -> Verdict {
  if survivors.size > 1 { return :ambiguous(survivors) }
  if survivors.pop() is some(only) { :typed(only) } else { :untyped }
}
