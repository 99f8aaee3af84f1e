// Laws that are only here for their proofs. The package's users can't import this file.
import ./src/ordering { Dependency, is_respected, stage_numbers }

spec fn is_chain(chain: [Dependency]) -> Bool {
  every i in 1..chain.size { chain[i - 1].on == chain[i].rule }
}

// However long the circle, a rule that depends on its own absence is refused.
pub fn own_absence_is_refused(rule_count: Size, dependencies: [Dependency], circle: [Dependency]) {
  proved require circle.size > 0 and circle[0].is_on_absence
  proved require is_chain(circle) and circle[circle.size - 1].on == circle[0].rule
  proved require every each in circle { dependencies.has(each) }
  claim fails

  stages = stage_numbers(rule_count, dependencies)
  proof chain_descends(stages, circle, circle.size - 1)
}

proof fn chain_descends(stages: [Size], chain: [Dependency], last: Int) {
  require is_chain(chain), every each in chain { is_respected(stages, each) }
  require 0 <= last < chain.size
  claim stages[chain[last].on] <= stages[chain[0].on]

  if last > 0 { chain_descends(stages, chain, last - 1) }
}
