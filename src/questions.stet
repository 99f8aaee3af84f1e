// Plans which answers to keep. A count or a ring asks its inner tests of the same nodes again and
// again, and working them out each time would multiply the cost at each level.
import ./rules { Test }

// A test that's ready to be asked.
pub type Question {
  pub readonly test: Test,
  pub readonly parts: List<Question>,  // For each test that `parts_of` gives.
  pub readonly slot: Size?,            // Its answers are kept under this number, if they are kept.
  pub readonly label: Text?,           // Nothing passes that hasn't got this label.
  pub readonly may_change: Bool,       // It asks about a type that spreads while it's being asked.
}

// The tests that are directly inside this one.
fn parts_of(test: Test) -> List<Test> {
  match test {
    :anything | :label(_) | :has_type(_) | :matches(_) => []
    :neighbors(count) => [count.test, count.edge]
    :ring(ring) => [ring.test] + ring.having.map(holding => match holding {
      :nodes(_, inner) => inner
      :edges(_, inner) => inner
    })
    :unless(inner) => [inner]
    :all_of(tests) | :any_of(tests) => tests
  }
}

// Makes the questions of one pattern.
pub type Planner { changing: read Set<Test>, pub readonly slot_count: Size }

pub fn Planner.new(changing: Set<Test>) -> Planner { Planner { changing, slot_count: 0 } }

// Looking up an answer takes about as long as this many plain tests, such as those of labels.
const lookup_cost = 8

// The question has a slot just if a test inside it has one.
pub fn Planner.question(edit self, test: Test) -> Question {
  claim result.test == test

  first_slot = @slot_count
  var question = @part(test, false)
  if @slot_count > first_slot { question.slot = @new_slot() }
  question
}

fn Planner.part(edit self, test: Test, is_inner: Bool) -> Question {
  claim result.test == test

  looks_around = test is :ring(_) or (test is :neighbors(count) and not count.counts_all())

  // allow(may-not-terminate): Each part is a smaller test.
  parts = parts_of(test).map(each => @part(each, is_inner or looks_around))
  is_kept = is_inner and (looks_around or cost_of(parts) > lookup_cost)
  label: Text? = match test {
    :label(own) => own
    :all_of(_) => parts.first()?.label
    else => none
  }

  may_change = @changing.has(test) or parts.any(each => each.may_change)
  Question { test, parts, slot: if is_kept { @new_slot() } else { none }, label, may_change }
}

fn Planner.new_slot(edit self) -> Size { replace(edit @slot_count, @slot_count + 1) }

// How many tests it takes to answer these, if each that has a slot counts as one.
fn cost_of(questions: [Question]) -> Int {
  questions.sum(each => if each.slot is none { 1 + cost_of(each.parts) } else { 1 })
}
