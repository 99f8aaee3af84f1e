// Types the atoms of three molecules. The rules have a gap, which methanol shows up.
import nodetypes { Graph, Node, RuleSet, assign }

const atom_rules: Str = embed "atoms.rules"

// Adds an atom with its hydrogens.
fn add_atom(edit molecule: Graph, element: Str, hydrogens: Int) -> Node {
  atom = molecule.add_node(element)
  for _ in 0..hydrogens { molecule.connect(atom, molecule.add_node("H")) }
  atom
}

fn acetic_acid() -> Graph {
  var molecule = Graph.new()
  carbon = add_atom(edit molecule, "C", 0)
  molecule.connect(carbon, add_atom(edit molecule, "O", 0), "double")
  molecule.connect(carbon, add_atom(edit molecule, "O", 1))
  molecule.connect(carbon, add_atom(edit molecule, "C", 3))
  molecule
}

fn phenol() -> Graph {
  var molecule = Graph.new()
  ring = List.filled_by(6, at => add_atom(edit molecule, "C", if at == 0 { 0 } else { 1 }))
  for at, carbon in ring { molecule.connect(carbon, ring[(at + 1) % 6], "aromatic") }
  molecule.connect(ring[0], add_atom(edit molecule, "O", 1))
  molecule
}

fn methanol() -> Graph {
  var molecule = Graph.new()
  carbon = add_atom(edit molecule, "C", 3)
  molecule.connect(carbon, add_atom(edit molecule, "O", 1))
  molecule
}

fn show(title: Str, rules: RuleSet, molecule: Graph) {
  typing = assign(rules, molecule)
  types = List.filled_by(molecule.node_count(), atom => Text(typing.type_of(atom) else "?"))
  Console.print("{title}: {types.join(" ")}")

  // Don't go on to use the types until both of these lists are empty.
  for atom in typing.ambiguous_nodes() + typing.untyped_nodes() {
    Console.print(typing.explain(atom))
  }
}

fn main() {
  rules = RuleSet.parse(atom_rules)
  show("acetic acid", rules, acetic_acid())
  show("phenol", rules, phenol())
  show("methanol", rules, methanol())

  // One more rule says which of the rivals should give way.
  mended =
    atom_rules + "rule methanol_c overrides methyl_c, alcohol_c = C with (H, H, H, O with (H))"
  show("methanol, with one more rule", RuleSet.parse(mended), methanol())
}
