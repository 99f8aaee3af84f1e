// Keeps the answers to one pattern's questions.
//
// Which: A count or a ring asks its inner tests of the same nodes again and again, and working them
// out each time would multiply the cost at each level. So the Planner marks each inner question
// that's slower than a lookup as `:kept`, and gives it a slot.
//
// Where: Each pattern has one Answers. `Surroundings.ask` looks there first for a kept question,
// and adds what it works out, whether that's to fit the pattern or to find the evidence.
//
// How long: `find_matches` makes them when the pattern's stage begins, and drops them when it ends.
// After each round, those that a new match could make wrong are forgotten. None is in a RuleSet, so
// none reaches another graph.
//
// Why `Layout.fit` asks ahead: Its search is proved to find a fit if there is one, and that proof
// needs a question to get the same answer each time. Nothing proves that a kept answer is the one
// that would be worked out, so the search can't add answers as it goes. It only reads a Snapshot,
// and `ask_ahead` first puts in the answers that it will want. A Snapshot works out any others and
// forgets them, so a gap in `ask_ahead` could only cost time.
//
// A Snapshot only looks up the whole question of a place or an edge, and not those inside it. So
// that question is kept whenever one inside it is. If none is, it's just asked again.
import ./graphs { Node }
import ./questions { Slot }

// There's a table for each slot, up to the last that has had an answer.
pub type Answers { tables: List<Table> }

// What a question is asked of. An edge is given by its ends.
pub type Subject = node(Node) | edge(Node, Node)

pub fn Subject.as_node(self) -> Node {
  :node(node) = self else panic("an edge test doesn't ask about a node")
  node
}

// A page has a bit for each of 64 subjects, so that answers take little room whether they're for a
// few nodes or for all.
data Table { may_change: Bool = false, pages: Map<(Node, Size), Page> = Map() }
data Page { asked: u64 = 0, passed: u64 = 0 }

pub fn Answers.new() -> Answers { Answers { tables: [] } }

pub fn Answers.get(self, slot: Slot, subject: Subject) -> Bool? {
  table = try @tables.get(slot.number)
  (key, bit) = locate(subject)
  page = try table.pages.get(key)
  if (page.asked & bit) == 0 { none } else { (page.passed & bit) != 0 }
}

pub fn Answers.add(edit self, slot: Slot, subject: Subject, passes: Bool) {
  @tables.grow_to(slot.number + 1, Table {})
  @tables[slot.number].may_change = slot.may_change
  (key, bit) = locate(subject)
  edit page = @tables[slot.number].pages.get_or_insert(key, Page {})
  page.asked |= bit
  if passes { page.passed |= bit }
}

// Drops the answers that a new match could make wrong. Clearing a map would keep its room, and take
// as long in each small round as in the largest.
pub fn Answers.forget_changing(edit self) {
  for edit table in @tables {
    if table.may_change { table.pages = Map() }
  }
}

// A table is either for nodes or for edges, so their keys can't clash.
fn locate(subject: Subject) -> ((Node, Size), u64) {
  (from, to) = match subject {
    :node(node) => (Node(0), node)
    :edge(from, to) => (from, to)
  }

  ((from, to / 64), u64(1) << (to % 64))
}
