import ./helpers { tree_of }

// Resolves a link on guide/setup.md.
fn lead(url: Str) -> Place? {
  var docs = tree_of([
    ("README.md", "# Home"),
    ("guide/setup.md", "# Set up\n<a id='Old'></a>\n## Über"),
    ("my notes.md", ""),
    ("img/a.pdf", ""),
  ])
  docs.unseen.add(".github")
  docs.resolve("guide/setup.md", target.parse(url) else panic("it's relative"))
}

test "a page is reached by any of its names" {
  expect lead(each("setup.md", "./setup", "../guide/setup.html?a", "", "#", "#top"))
    == :page("guide/setup.md")
  expect lead(each("..", "../", "../README.md")) == :page("README.md")
  expect lead(each("../my%20notes.md", "../my notes.md")) == :page("my notes.md")
}

test "a heading is reached by any of its anchors" {
  expect lead(each("#über", "#%C3%BCber", "#Über", "setup#Old"))
    == :heading("guide/setup.md", "über")
}

test "a link may reach a file, a folder or what wasn't read" {
  expect lead("../img/a.pdf#page=2") == :file("img/a.pdf")
  expect lead(each("../img/", "../img/#top")) == :folder("img")
  expect lead("../../src/a.c") == :unseen("../src/a.c")
  expect lead("../.github/a.md") == :unseen(".github/a.md")
}

test "a link to a missing file or anchor is broken" {
  expect lead(each("README.md", "Setup.md", "setup.md/", "#home", "#old", "../img/a")) is none
  expect lead("../img/#home") is none
}
