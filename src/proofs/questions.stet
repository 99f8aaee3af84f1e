// What it means for a question to stand for a test.
part of questions

// Whether the question has all that the test says, at any depth, whichever answers it keeps.
pub spec fn Question.asks(self, test: Test) -> Bool {
  match self {
    :anything => test is :anything
    :label(own) => test is :label(label) and own == label
    :neighbors(own) => test is :neighbors(count)
      and (own.count.least, own.count.most, own.via) == (count.least, count.most, count.via)
      and own.neighbor.asks(count.test)
      and own.edge.asks(count.edge)
    :ring(own) => test is :ring(ring)
      and (own.least, own.most, own.count) == (ring.least, ring.most, ring.count)
      and own.member.asks(ring.test)
      and own.having.size == ring.having.size
      and every at, holding in own.having { holding.asks(ring.having[at]) }
    :has_type(own) => test is :has_type(name) and own == name
    :matches(own) => test is :matches(name) and own == name
    :unless(own) => test is :unless(inner) and own.asks(inner)
    :all_of(own) => test is :all_of(tests) and ask_each(own, tests)
    :any_of(own) => test is :any_of(tests) and ask_each(own, tests)
    :kept(_, own) => own.asks(test)
  }
}

spec fn ask_each(questions: [Question], tests: [Test]) -> Bool {
  questions.size == tests.size and every at, question in questions { question.asks(tests[at]) }
}

spec fn HoldingQuestion.asks(self, holding: Holding) -> Bool {
  match self {
    :nodes(own, question) => holding is :nodes(count, test) and own == count and question.asks(test)
    :edges(own, question) => holding is :edges(count, test) and own == count and question.asks(test)
  }
}
