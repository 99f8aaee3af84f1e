fn needs(rule: Size, on: Size) -> Dependency { Dependency { rule, on, kind: :presence } }
fn shuns(rule: Size, on: Size) -> Dependency { Dependency { rule, on, kind: :absence } }

expect stage_numbers(3, [needs(0, 2), shuns(2, 1)]) == [2, 0, 1]
expect stage_numbers(3, [needs(0, 1), needs(1, 0), shuns(1, 2)]) == [1, 1, 0]
expect stage_numbers(1, [shuns(0, 0)]) fails Paradox { circle: [0] }
expect stage_numbers(3, [needs(0, 1), shuns(1, 2), needs(2, 0)]) fails Paradox { circle: [1, 2, 0] }

// Either rule could hold without the other, and nothing says which.
expect stage_numbers(2, [shuns(0, 1), shuns(1, 0)]) fails Paradox { circle: [0, 1] }

fn leads_to(dependencies: [Dependency], from: Size, to: Size, steps: Int) -> Bool {
  if from == to { return true }
  steps > 0
    and dependencies.any(
      each => each.rule == from and leads_to(dependencies, each.on, to, steps - 1)
    )
}

test "three rules are refused exactly if an absence is on a circle, and are otherwise in order" {
  for code in 0..3.pow(9) {
    var dependencies = List<Dependency>()
    for pair in 0..9 {
      kind = code / 3.pow(pair) % 3
      if kind > 0 {
        (rule, on) = (pair / 3, pair % 3)
        dependencies.push(if kind == 2 { shuns(rule, on) } else { needs(rule, on) })
      }
    }

    is_paradox = dependencies.any(
      each => each.is_on_absence() and leads_to(dependencies, each.on, each.rule, 2)
    )
    stages = stage_numbers(3, dependencies) catch paradox {
      circle = paradox.circle.map(at => dependencies[at])
      expect is_paradox and circle[0].is_on_absence()
      for at, each in circle { expect each.on == circle[(at + 1) % circle.size].rule }
      continue
    }

    expect not is_paradox
    for each in dependencies {
      expect stages[each.on] <= stages[each.rule]
      expect (stages[each.on] == stages[each.rule]) == leads_to(dependencies, each.on, each.rule, 2)
    }
  }
}
