// The ways to write a link in Markdown, HTML and MDX, and what only looks like one.
import server/scenarios
import /src/helpers { Files }
import ./runs { check_move, check_run, download, invoices, password, prune }

const components = """
  # Start
  {password}
  <Card icon=\{<X />} href="g.md">Go</Card>

  <Link to="g.md">Install</Link>

  """

const components_report = """
  docs/m.mdx:4: g.md -> s/g.md
  docs/m.mdx:6: g.md -> s/g.md
  Mended 2 links in 1 page.

  """

test "each style of link is kept, and so is its title" with scenarios {
  links = """
    [One](./g.md "A title")
    [Two](g#install)
    [Three](g.html?print=1#install)
    [Four](<g.md>)
    [Five](pay/)
    [Six](data/)
    [Seven](/g.md)
    [Eight](https://example.com/g.md)

    """
  mended = """
    [One](./s/set%20up.md "A title")
    [Two](s/set%20up#install)
    [Three](s/set%20up.html?print=1#install)
    [Four](<s/set up.md>)
    [Five](money/)
    [Six](samples/)
    [Seven](/g.md)
    [Eight](https://example.com/g.md)

    """
  expected = """
    docs/i.md:1: ./g.md -> ./s/set%20up.md
    docs/i.md:2: g#install -> s/set%20up#install
    docs/i.md:3: g.html?print=1#install -> s/set%20up.html?print=1#install
    docs/i.md:4: g.md -> s/set up.md
    docs/i.md:5: pay/ -> money/
    docs/i.md:6: data/ -> samples/
    Mended 6 links in 1 page.

    """
  (guide, billing, rows) = ("# Install\n\n{download}", "# Billing\n\n{invoices}", "1,2\n")
  check_run(
    [("i.md", links), ("g.md", guide), ("pay/index.md", billing), ("data/a.csv", rows)],
    [("i.md", links), ("s/set up.md", guide), ("money/index.md", billing), ("samples/a.csv", rows)],
    [("i.md", mended)],
    0,
    expected,
  )
}

test "HTML links to pages that swapped names are mended" with scenarios {
  links = "<a href=\"a.md\">Install</a>\n<a href=\"b.md\">Billing</a>\n"
  swapped = "<a href=\"b.md\">Install</a>\n<a href=\"a.md\">Billing</a>\n"
  (one, other) = ("# Install\n{download}", "# Billing\n{invoices}")
  check_run(
    [("i.md", links), ("a.md", one), ("b.md", other)],
    [("i.md", links), ("b.md", one), ("a.md", other)],
    [("i.md", swapped)],
    0,
    "docs/i.md:1: a.md -> b.md\ndocs/i.md:2: b.md -> a.md\nMended 2 links in 1 page.\n",
  )
}

test "each address in a srcset is mended" with scenarios {
  text = """
    # Logo
    {download}
    <picture>
    <source media="(prefers-color-scheme: dark)" srcset="img/dark.svg">
    <img alt="Logo" src="img/light.svg" srcset="img/light.svg 1x, img/big.svg 2x">
    </picture>

    """
  pictures: Files = [("img/dark.svg", "<svg>dark</svg>"), ("img/light.svg", "<svg>light</svg>")]
  expected = """
    docs/s/a.md:5: img/dark.svg -> ../img/dark.svg
    docs/s/a.md:6: img/light.svg -> ../img/light.svg
    docs/s/a.md:6: img/light.svg -> ../img/light.svg
    docs/s/a.md:6: img/big.svg -> ../img/big%20one.svg
    Mended 4 links in 1 page.

    """
  check_run(
    pictures + [("a.md", text), ("img/big.svg", "<svg>big</svg>")],
    pictures + [("s/a.md", text), ("img/big one.svg", "<svg>big</svg>")],
    [("s/a.md", text.replace("img/", "../img/").replace("big", "big%20one"))],
    0,
    expected,
  )
}

test "math isn't rewritten, but links among other dollars are" with scenarios {
  text = """
    # Sums
    The value $f[n](x)$ is given by

    $$
    E[X](t) = h[k](g)
    $$

    It costs $5, or [with setup](g.md) $10.
    Set [$HOME](g.md) and [$PATH](g.md#install).

    """
  expected = """
    docs/m.md:8: g.md -> s/g.md
    docs/m.md:9: g.md -> s/g.md
    docs/m.md:9: g.md#install -> s/g.md#install
    Mended 3 links in 1 page.

    """
  check_move("m.md", text, text.replace("g.md", "s/g.md"), expected)
}

test "the links of MDX components are mended" with scenarios {
  check_move("m.mdx", components, components.replace("g.md", "s/g.md"), components_report)
}

test "an MDX comment isn't rewritten" with scenarios {
  comment = "\n\{/* [old](g.md) */}\n"
  mended = components.replace("g.md", "s/g.md")
  check_move("m.mdx", components + comment, mended + comment, components_report)
}

test "the text after a component that's named like a script is read" with scenarios {
  text = """
    # Form

    [faq]: https://example.com/faq

    <Textarea placeholder="Message" />

    See [the FAQ][faq] and [Install](g.md).

    <Script src="https://example.com/a.js" />

    Then [set it up](g.md#install).

    <Style.Box>Hello</Style.Box>

    Or [start over](./g.md).

    """
  expected = """
    docs/i.mdx:7: g.md -> s/g.md
    docs/i.mdx:11: g.md#install -> s/g.md#install
    docs/i.mdx:15: ./g.md -> ./s/g.md
    Mended 3 links in 1 page.

    """
  check_move("i.mdx", text, text.replace("g.md", "s/g.md"), expected, prune)
}

test "JavaScript in MDX has no links or definitions, apart from its tags" with scenarios {
  code = """
    export const names = \{
      a: 1,

      [Kind.Big]: "big",
    };

    <CodeBlock language="md">\{`# Sample

    See [Install](g.md) or <a href="g.md">this</a>.

    [docs]: https://example.com

    The end`}</CodeBlock>


    """
  rest = """
    The total is \{items[0](g)}, as [the guide](g.md) says.

    \{ready && <a href="g.md">Go</a>}

    A lone \{ hides [nothing](g.md).

    """
  expected = """
    docs/i.mdx:15: g.md -> s/g.md
    docs/i.mdx:17: g.md -> s/g.md
    docs/i.mdx:19: g.md -> s/g.md
    Mended 3 links in 1 page.

    """
  check_move("i.mdx", code + rest, code + rest.replace("g.md", "s/g.md"), expected, prune)
}
