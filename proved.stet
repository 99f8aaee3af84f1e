// Laws that are only here for their proofs. The package's users can't import this file.
import ./src/graphs { Node }
import ./src/needs { needs }
import ./src/questions { Question }
import ./src/rule_sets { RuleSet }
import ./src/rules { Rule }
import ./src/snapshots { Snapshot }
import ./src/surroundings { edge_between }

// Whether each rule needs the next, or its absence.
spec fn is_chain(rules: [Rule], chain: [Size]) -> Bool {
  (every at in chain { at < rules.size }) and every i in 1..chain.size {
    needs(rules[chain[i - 1]], rules[chain[i]], false)
      or needs(rules[chain[i - 1]], rules[chain[i]], true)
  }
}

// Whether the last rule of a chain needs the absence of the first, and so its own.
spec fn is_paradox(rules: [Rule], chain: [Size]) -> Bool {
  chain.size > 0
    and is_chain(rules, chain)
    and needs(rules[chain[chain.size - 1]], rules[chain[0]], true)
}

// However long the circle, a rule that depends on its own absence is refused.
pub fn own_absence_is_refused(rules: [Rule], chain: [Size]) {
  claim if is_paradox(rules, chain) { fails }

  rule_set = RuleSet.new(rules)
  proof no_rule_set_has_a_paradox(rule_set, chain)
}

// That holds however the rule set was made, and so for `RuleSet.parse` too.
pub proof fn no_rule_set_has_a_paradox(rule_set: RuleSet, chain: [Size]) {
  claim not is_paradox(rule_set.rules, chain)

  if is_paradox(rule_set.rules, chain) { chain_descends(rule_set, chain, chain.size - 1) }
}

proof fn chain_descends(rule_set: RuleSet, chain: [Size], last: Int) {
  require is_chain(rule_set.rules, chain), 0 <= last < chain.size
  claim rule_set.stage_of(chain[last]) <= rule_set.stage_of(chain[0])

  if last > 0 { chain_descends(rule_set, chain, last - 1) }
}

// An edge test gives the same answer from either end of the edge.
pub proof fn either_end_agrees(snapshot: Snapshot, a: Node, b: Node, test: Question) {
  claim snapshot.edge_passes(a, b, test) == snapshot.edge_passes(b, a, test)

  // An edge test that's inside a count or a ring is asked of this.
  claim edge_between(a, b) == edge_between(b, a)
}
