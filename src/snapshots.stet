// Answers a pattern's own questions without changing anything. answers.stet says why that's needed.
import ./answers { Answers, Subject }
import ./graphs { Node }
import ./questions { Question }
import ./surroundings { Surroundings, edge_between }

pub data Snapshot { around: read Surroundings, answers: read Answers }

pub fn Snapshot.passes(self, node: Node, question: Question) -> Bool {
  // With many rules, most tries end here.
  if first_label(question) is some(label)
      and @around.graph.labels.get(node) is some(own)
      and own != label {
    return false
  }

  @answer(:node(node), question)
}

// Whether the edge between two neighbors passes a test.
pub fn Snapshot.edge_passes(self, a: Node, b: Node, question: Question) -> Bool {
  question is :anything or @answer(edge_between(a, b), question)
}

fn Snapshot.answer(self, subject: Subject, question: Question) -> Bool {
  if question is :kept(slot, _) and @answers.get(slot, subject) is some(kept) { return kept }

  // This stays empty, unless the question is kept and wasn't asked ahead.
  var scratch = Answers.new()
  @around.ask(subject, question, edit scratch)
}

// A label without which nothing passes, if the question begins with one.
fn first_label(question: Question) -> Str? {
  match question {
    :label(label) | :all_of([:label(label), ..]) => label
    else => none
  }
}
