// Checks that a long test in the evidence takes no more memory than a short one. The process only
// knows its peak so far, so the short one goes first.
import nodetypes { Graph, RuleSet, assign }
import unix { Process }
import ./networks { chain, pipes }

data TooLarge { rule: Text, short_peak: Int, long_peak: Int }
data WrongReport { rule: Text }

fn peak_memory() -> Int {
  :ok(_, _, peak) = Process.resource_usage() else panic("a process can ask about itself")
  peak
}

// Every node has to pass the rule, with a list of labels in place of LIST.
fn run(graph: Graph, rule: Str, label_count: Size) {
  list = List.filled_by(label_count, at => "M{at}").join(" or ")
  typing = assign(RuleSet.parse(rule.replace("LIST", list)), graph)
  if not typing.untyped_nodes().is_empty() or not typing.explain(0).contains(list) {
    fail WrongReport { rule }
  }
}

fn check(graph: Graph, rules: [Str]) {
  for rule in rules { run(graph, rule, 2) }
  short_peak = peak_memory()
  for rule in rules {
    run(graph, rule, 70)
    long_peak = peak_memory()
    Console.print("{rule}: {short_peak / 1_000_000} MB, and then {long_peak / 1_000_000} MB")
    if long_peak > short_peak + short_peak / 5 { fail TooLarge { rule, short_peak, long_peak } }
  }
}

// Each way for the evidence to state a test.
const stating_rules: [Str] = [
  "rule a = not (LIST)",
  "rule a = 1+ neighbors(pipe or LIST)",
  "rule a = 0 neighbors(LIST)",
  "rule a = 1+ neighbors(via (not (LIST)) any)",
  "rule a = 0 neighbors(via (LIST) any)",
  "rule a = 0 rings 6 (LIST)",
  "rule a = 0 rings 6 having (1+ edges(LIST))",
  "rule a = any with (not (LIST))",
  "rule a = any with (via (not (LIST)) any)",
  "rule a = any with (via (0 rings 6 (LIST)) any)",
  "helper h = not (LIST)  rule a = matches h",
  "rule a = not (LIST) and 1 neighbor | not (LIST) with (matches a)",
]

fn main() {
  check(pipes(100_000, chain(100_000)), stating_rules)
  check(pipes(1_000_000, chain(1_000_000)), ["rule a = not (LIST)", "rule a = 0 neighbors(LIST)"])
}
