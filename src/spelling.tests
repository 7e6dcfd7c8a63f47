import ./helpers { tree_of }

const docs = tree_of([
  ("guide/from.md", "# Here"),
  ("guide/next.md", "<a id='old'></a>\n\n# Über"),
  ("guide/a b(é).md", ""),
  ("guide/a:b.md", ""),
  ("api/index.md", "# API"),
  ("img/a.pdf", ""),
])

// Respells a link on guide/from.md.
fn spell(text: Str, place: Place, form: Form = :whole_name, wrapping: Wrapping = :bare) -> Text? {
  respell(docs, Written { from: "guide/from.md", text, wrapping }, form, place)?.utf8_lossy()
}

const next: Place = :page("guide/next.md")
const api: Place = :page("api/index.md")

test "a leading ./ and a query are kept" {
  expect spell("x.md", next) == "next.md"
  expect spell("./x.md?a=1&amp;b=2", next) == "./next.md?a=1&amp;b=2"
  expect spell("./x.md", api) == "../api/index.md"
}

test "a page is named in the same form" {
  expect spell("x", next, :no_extension) == "next"
  expect spell("x.html", next, :built_page) == "next.html"
  expect spell("x/", api, :folder) == "../api/"
  expect spell("x", api, :folder) == "../api"
  expect spell("x/", next, :folder) == "next.md"
}

test "the form is read from the place that was meant" {
  forms = ["a/index.md", "index", "index.html", "a/", "..", "#b"].map(url => {
    form_of(target.parse(url) else panic("it's relative"), :page("a/index.md"))
  })

  expect forms == [:whole_name, :no_extension, :built_page, :folder, :folder, :whole_name]
}

test "only the part that's wrong changes" {
  heading: Place = :heading("guide/next.md", "über")
  expect spell("../guide/next.md#x", heading) == "../guide/next.md#über"
  expect spell("x.md#old", heading) == "next.md#old"
  expect spell("#%C3%A9", heading) == "next.md#%C3%BCber"
  expect spell("#x", :heading("guide/from.md", "here")) == "#here"
  expect spell("#x", :page("guide/from.md")) == "#"
  expect spell("x.md#x", next) == "next.md"
  expect spell("a.pdf#page=2", :file("img/a.pdf")) == "../img/a.pdf#page=2"
}

test "odd characters are escaped as the link escaped them" {
  odd: Place = :page("guide/a b(é).md")
  expect spell("x.md", odd) == "a%20b%28é%29.md"
  expect spell("x.md", odd, wrapping: :angle_brackets) == "a b%28é%29.md"
  expect spell("x/a%20b(%c3%a9).md", odd) == "a%20b(%c3%a9).md"
  expect spell(`x/a b\(é\).md`, odd, wrapping: :angle_brackets) == `a b\(é\).md`
  expect spell("x.md", :page("guide/a:b.md")) == "a%3Ab.md"
  expect spell("x/a:b.md", :page("guide/a:b.md")) == "./a:b.md"
}

test "nothing is written for a place that isn't there, or for another site's link" {
  expect spell("x.md", each(:page("gone.md"), :heading("guide/next.md", "gone"))) is none
  expect spell("x.md", :unseen("../outside.md")) is none
  expect spell("https://example.com/x.md", next) is none
}

test "a page of any name can be linked to" (name: Text, wrapping: Wrapping) {
  path = "sub/x{system.decode_file_name(name.replace("/", "").bytes)}.md"
  written = Written { from: "from.md", text: "x.md", wrapping }
  text = respell(tree_of([(path, "")]), written, :whole_name, :page(path))
  expect text is some(found)
    and not found.any(c => c < ' ' or c is '(' | ')' | '<' | '>' | '"' | '\'' | '|')
}
