// Moves the files that a generated tag links to. Each of its links has to be mended, and nothing
// else in it changed.
import ./helpers { Files, mend_all }

table Name | was: Str  | now: Str  | written: Str {
  plain    | "a.png"   | "a.png"   | "a.png"
  spaced   | "b.png"   | "b c.png" | "b%20c.png"
  comma    | "d.png"   | "d,e.png" | "d%2Ce.png"
  last     | "f"       | "f,"      | "f%2C"
  inner    | "g,h.png" | "g,h.png" | "g%2Ch.png"
}

// What comes between an address and the next.
table Ending | text: Str {
  bare       | ", "
  density    | " 2x,"
  width      | " 480w ,\n  "
  embedded   | " 1x, data:image/png;base64,AA== 3x, "
  template   | " 1x, \{\{ pick(a, b) }} 3x, "
}

type Addresses = List<(Name, Ending)> where it.size <= 4

test "every address in a srcset is mended, and keeps its size" (
  addresses: Addresses,
  is_mdx: Bool,
) {
  var was = "", now = ""
  for (name, ending) in addresses {
    was.add("old/{name.was}{ending.text}")
    now.add("new/{name.written}{ending.text}")
  }

  (page, start) = if is_mdx { ("i.mdx", "<img srcSet") } else { ("i.md", "<img srcset") }
  before: Files = Name.all.map(name => ("old/{name.was}", name.name))
  after: Files = Name.all.map(name => ("new/{name.now}", name.name))
  linking = (page, "{start}=' {was}' />")
  expect mend_all(before + [linking], after + [linking]).0
    == after + [(page, "{start}=' {now}' />")]
}
