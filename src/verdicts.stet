// Turns the rules that matched a node into its type.
import ./evidence { Match }
import ./rules { Rule }

pub type Verdict = typed(Match) | ambiguous(List<Match>) | untyped

// A rule that matched, and the names of the matching rules that took its type away.
pub data Overridden { loser: Match, winners: List<Text> }

// All that was found out about one node. Its lists are in the order of the rules.
pub data Report { verdict: Verdict, overridden: List<Overridden>, helpers: List<Match> }

// The node's type or its rivals.
pub spec fn Verdict.survivors(self) -> [Match] {
  match self {
    :typed(winner) => [winner]
    :ambiguous(rivals) => rivals
    :untyped => []
  }
}

// Whether the match is anywhere in the report.
pub spec fn Report.has(self, found: Match) -> Bool {
  @verdict.survivors().has(found)
    or @helpers.has(found)
    or @overridden.any(each => each.loser == found)
}

// Whether this is the right report for a node that has these matches.
pub spec fn Report.is_on(self, matches: [Match], rules: [Rule]) -> Bool {
  // The verdict has exactly the survivors, and is ambiguous exactly if there are several. So no
  // type wins while another is still standing.
  has_survivors = is_verdict_on(@verdict, matches.filter(found => survives(rules, matches, found)))

  // No match goes unreported, and none is made up.
  has_matches = every found: Match { @has(found) == matches.has(found) }

  // A type is only lost to a rule that matched the node, and that names it.
  has_fair_losses = every each in @overridden {
    any other in matches {
      rules.get(other.rule) is some(rule) and rule.overrides.has(each.loser.name)
    }
  }

  has_survivors and has_matches and has_fair_losses
}

// Whether the node has a type or rivals, unless it matched nothing but helpers.
pub spec fn Report.keeps_a_type(self, rules: [Rule]) -> Bool {
  @verdict is not :untyped or every found: Match {
    if @has(found) { rules.get(found.rule) is some(rule) and rule.is_helper }
  }
}

pub fn report_on(rules: [Rule], matches: [Match]) -> Report {
  require matches.all(found => found.rule < rules.size)
  claim result.is_on(matches, rules)

  helpers = matches.filter(found => rules[found.rule].is_helper)
  survivors = matches.filter(found => {
    not rules[found.rule].is_helper and not is_overridden(rules, matches, found.name)
  })

  prove survivors == matches.filter(found => survives(rules, matches, found))
  losers = matches.filter(found => is_overridden(rules, matches, found.name))
  overridden = losers.map(loser => {
    winners = matches.filter(other => rules[other.rule].overrides.has(loser.name))
    Overridden { loser, winners: winners.map(winner => winner.name) }
  })

  Report { verdict: verdict_of(survivors), overridden, helpers }
}

// Whether one of a node's matches takes the type `name` away from it.
pub fn is_overridden(rules: [Rule], matches: [Match], name: Str) -> Bool {
  matches.any(other => rules[other.rule].overrides.has(name))
}

fn verdict_of(take survivors: List<Match>) -> Verdict {
  claim is_verdict_on(result, old survivors)

  if survivors.size > 1 { return :ambiguous(survivors) }
  if survivors.pop() is some(only) { :typed(only) } else { :untyped }
}

pub spec fn survives(rules: [Rule], matches: [Match], found: Match) -> Bool {
  (rules.get(found.rule) is some(own) and not own.is_helper) and every other in matches {
    if rules.get(other.rule) is some(rule) { not rule.overrides.has(found.name) }
  }
}

spec fn is_verdict_on(verdict: Verdict, survivors: [Match]) -> Bool {
  match verdict {
    :typed(winner) => survivors.size == 1 and survivors[0] == winner
    :ambiguous(rivals) => survivors.size >= 2 and rivals == survivors
    :untyped => survivors.size == 0
  }
}
