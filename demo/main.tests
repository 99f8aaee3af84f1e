import system { FakeLog, FakeStdout }

test "the demo types its molecules, and shows methanol's rivals" {
  var stdout = FakeStdout.new()
  code = with Console = edit stdout, Log = FakeLog.new() { main() }
  expect code == 0
  text = stdout.out.utf8_lossy()
  expect text.lines().filter(line => not line.starts_with(" ")) == [
    "acetic acid: acid_c carbonyl_o acid_o acid_h methyl_c alkane_h alkane_h alkane_h",
    "phenol: aromatic_c {"aromatic_c aromatic_h ".repeat(5)}hydroxyl_o hydroxyl_h",
    "methanol: ? alkane_h alkane_h alkane_h hydroxyl_o hydroxyl_h",
    "node 0 is ambiguous: methyl_c or alcohol_c",
    "methanol, with one more rule: methanol_c alkane_h alkane_h alkane_h hydroxyl_o hydroxyl_h",
  ]
}
