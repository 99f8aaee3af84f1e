// Turns tests into questions, which also say which answers to keep. answers.stet explains that.
import ./rules { Count, EdgeTest, Holding, NeighborCount, Ring, Test }

part proofs/questions

// A test that's ready to be asked. It has a case for each of Test's, and one more.
pub type Question =
  | anything
  | label(Text)
  | neighbors(NeighborQuestion)
  | ring(RingQuestion)
  | has_type(Text)
  | matches(Text)
  | unless(Question)
  | all_of(List<Question>)
  | any_of(List<Question>)
  | kept(Slot, Question)  // It asks just what the inner one does, but its answers are kept.

pub data NeighborQuestion { count: Count, neighbor: Question, via: Text?, edge: Question }

pub data RingQuestion {
  least: Size,
  most: Size?,
  member: Question,  // Each of the ring's nodes has to pass this.
  count: Count,
  having: List<HoldingQuestion>,
}

pub type HoldingQuestion = nodes(Count, Question) | edges(Count, Question)

// Where a question's answers are kept. They may change if it asks about a type that's spreading.
pub data Slot { number: Size, may_change: Bool }

pub fn NeighborQuestion.counts_all(self) -> Bool {
  @neighbor is :anything and @via is none and @edge is :anything
}

// Makes the questions of one pattern. `changing` has the tests whose answers a new match may
// change, and `changing_count` says how many of those it has come across.
pub type Planner { changing: read Set<Test>, changing_count: Size, pub readonly slot_count: Size }

pub fn Planner.new(changing: Set<Test>) -> Planner {
  Planner { changing, changing_count: 0, slot_count: 0 }
}

// Makes the question of a place or an edge. It's kept if one inside it is, since a Snapshot can't
// see the inner answers, and would work them all out again.
pub fn Planner.question(edit self, test: Test) -> Question {
  claim result.asks(test)

  (slots_before, changing_before) = (@slot_count, @changing_count)
  question = @translate(test, false)
  if @slot_count > slots_before { @keep(question, changing_before) } else { question }
}

// `is_inner` says that the test is somewhere inside a count or a ring.
fn Planner.plan(edit self, test: Test, is_inner: Bool) -> Question {
  claim result.asks(test)

  changing_before = @changing_count

  // allow(may-not-terminate): It only plans smaller tests.
  question = @translate(test, is_inner)
  if is_inner and is_worth_keeping(question) { @keep(question, changing_before) } else { question }
}

fn Planner.translate(edit self, test: Test, is_inner: Bool) -> Question {
  claim result.asks(test)

  if test is :has_type(_) | :matches(_) and @changing.has(test) { @changing_count += 1 }
  match test {
    :anything => :anything
    :label(label) => :label(label)
    :neighbors(count) => :neighbors(NeighborQuestion {
      count: count.range(),
      neighbor: @plan(count.test, true),
      via: count.via,
      edge: @plan(count.edge, true),
    })
    :ring(ring) => :ring(RingQuestion {
      least: ring.least,
      most: ring.most,
      member: @plan(ring.test, true),
      count: ring.count,
      having: ring.having.map(holding => @plan_holding(holding)),
    })
    :has_type(name) => :has_type(name)
    :matches(name) => :matches(name)
    :unless(inner) => :unless(@plan(inner, is_inner))
    :all_of(tests) => :all_of(tests.map(inner => @plan(inner, is_inner)))
    :any_of(tests) => :any_of(tests.map(inner => @plan(inner, is_inner)))
  }
}

fn Planner.plan_holding(edit self, holding: Holding) -> HoldingQuestion {
  claim result.asks(holding)

  match holding {
    :nodes(count, test) => :nodes(count, @plan(test, true))
    :edges(count, test) => :edges(count, @plan(test, true))
  }
}

// `changing_before` is what `changing_count` was before the question was made.
fn Planner.keep(edit self, take question: Question, changing_before: Size) -> Question {
  slot = Slot { number: @slot_count, may_change: @changing_count > changing_before }
  @slot_count += 1
  :kept(slot, question)
}

// Looking up an answer takes about as long as this many plain tests, such as those of labels.
const lookup_cost = 8

fn is_worth_keeping(question: Question) -> Bool {
  match question {
    :ring(_) => true
    :neighbors(neighbors) => not neighbors.counts_all()
    else => tests_inside(question) > lookup_cost
  }
}

// How many tests a `not`, an `and` or an `or` is made of. One that's kept counts as just one.
fn tests_inside(question: Question) -> Int {
  match question {
    :unless(inner) => 1 + tests_inside(inner)
    :all_of(questions) | :any_of(questions) => questions.sum(inner => 1 + tests_inside(inner))
    else => 0
  }
}

// The test that the question was made from, for evidence to state.
pub fn Question.test(self) -> Test {
  match self {
    :anything => :anything
    :label(label) => :label(label)
    :neighbors(neighbors) => :neighbors(NeighborCount {
      least: neighbors.count.least,
      most: neighbors.count.most,
      test: neighbors.neighbor.test(),
      via: neighbors.via,
      edge: neighbors.edge.edge_test(),
    })
    :ring(ring) => :ring(ring.test())
    :has_type(name) => :has_type(name)
    :matches(name) => :matches(name)
    :unless(inner) => :unless(inner.test())
    :all_of(questions) => :all_of(questions.map(inner => inner.test()))
    :any_of(questions) => :any_of(questions.map(inner => inner.test()))
    :kept(_, inner) => inner.test()
  }
}

pub fn Question.edge_test(self) -> EdgeTest {
  EdgeTest.of(@test()) else panic("the question was made from an edge test")
}

pub fn RingQuestion.test(self) -> Ring {
  having: List<Holding> = @having.map(holding => match holding {
    :nodes(count, question) => Holding.nodes(count, question.test())
    :edges(count, question) => Holding.edges(count, question.edge_test())
  })

  Ring { least: @least, most: @most, test: @member.test(), count: @count, having }
}
