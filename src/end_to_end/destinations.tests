// Where links are sent, and when they're left.
import server/scenarios
import /src/helpers { Files }
import ./runs { backups, check_run, download, invoices, password }

const client = "# Client\n## Methods\n### connect\n{download}"
const listen = "### listen\n{invoices}"
const methods = "[Client methods](api.md#methods)\n[Server methods](api.md#methods-1)\n"

fn figure(number: Int, caption: Str) -> Text {
  picture = "<img src=\"https://example.com/{number}.png\">"
  "<figure id=\"fig-{number}\">\n{picture}\n<figcaption>{caption}</figcaption>\n</figure>\n"
}

// Files

test "a link out of DOCS or to a redrawn picture is left, and hidden pages aren't read"
    with scenarios {
  text = "# Install\n\n{download}\nSee [the code](../main.c) and ![the window](shot.png).\n"
  unread = "[Install](../g.md)\n"
  after: Files = [
    ("s/g.md", text),
    ("img/shot.png", "redrawn"),
    (".drafts/d.md", unread),
    ("node_modules/n.md", unread),
  ]
  expected = """
    docs/s/g.md:5: ../main.c is left: it led to something outside what was read
        maybe ../../main.c
    docs/s/g.md:5: shot.png is left: it has no convincing match
        maybe ../img/shot.png
    Mended 0 links in 0 pages. Left 2 links for you to check.

    """
  check_run([("g.md", text), ("shot.png", "first")], after, [], 1, expected)
}

// Drift

test "a link whose address was taken by new writing is reported" with scenarios {
  links = """
    [Installing](g.md#step-1)
    [Paying](g.md#step-2)
    [The backup fix](log.md#fixed)
    [First chapter](ch1.md)

    """
  chapter = """
    Plugins are loaded in alphabetical order each time the server starts.
    Every request is logged with its duration and the name of its caller.

    """
  focus = "The search box no longer loses focus while results load.\n"
  welcome = "Welcome aboard! This book assumes no earlier experience with databases.\n"
  before: Files = [
    ("i.md", links),
    ("g.md", "# Guide\n## Step 1\n{download}## Step 2\n{invoices}"),
    ("log.md", "# Changes\n## 1.0\n### Fixed\n{backups}"),
    ("ch1.md", "# Chapter 1\n{chapter}"),
  ]
  after: Files = [
    ("i.md", links),
    ("g.md", "# Guide\n## Step 1\n{password}## Step 2\n{download}## Step 3\n{invoices}"),
    ("log.md", "# Changes\n## 1.1\n### Fixed\n{focus}## 1.0\n### Fixed\n{backups}"),
    ("ch1.md", "# Chapter 1\n{welcome}"),
    ("ch2.md", "# Chapter 2\n{chapter}"),
  ]
  expected = """
    docs/i.md:1: g.md#step-1 is left: it works, but its old destination seems to have moved
        maybe g.md#step-2
    docs/i.md:2: g.md#step-2 -> g.md#step-3
    docs/i.md:3: log.md#fixed is left: it works, but its old destination seems to have moved
        maybe log.md#fixed-1
    docs/i.md:4: ch1.md is left: it works, but its old destination seems to have moved
        maybe ch2.md
    Mended 1 link in 1 page. Left 3 links for you to check.

    """
  check_run(before, after, [("i.md", links.replace("step-2", "step-3"))], 1, expected)
}

test "a link whose anchor was taken by another section is reported" with scenarios {
  links = ("i.md", "[An install example](g.md#example)\n[Backups](g.md#backups)\n")
  kept = "## Billing\n### Example\n{invoices}## Backups\n"
  rewritten = "We snapshot each disk hourly, so you can restore any recent state.\n"
  before: Files = [links, ("g.md", "# Guide\n## Install\n### Example\n{download}{kept}{backups}")]
  after: Files = [links, ("g.md", "# Guide\n{kept}{rewritten}")]
  expected = """
    docs/i.md:1: g.md#example is left: it led to something that's gone
    Mended 0 links in 0 pages. Left 1 link for you to check.

    """
  check_run(before, after, [], 1, expected)
}

test "a link isn't pulled away from a new section with the same heading" with scenarios {
  kept: Files = [("i.md", "[Install](g.md#install)\n[Samples](data/)\n"), ("data/a.csv", "1,2\n")]
  guide = "# Guide\n{backups}## Install\n{download}"
  added: Files = [
    ("v1/data/a.csv", "1,2\n"),
    ("g.md", "# Plugins\n{invoices}## Install\n{password}"),
    ("setup.md", guide),
  ]
  expected = """
    docs/i.md:1: g.md#install is left: it works, but its old destination seems to have moved
        maybe setup.md#install
    Mended 0 links in 0 pages. Left 1 link for you to check.

    """
  check_run(kept + [("g.md", guide)], kept + added, [], 1, expected)
}

test "a broken link isn't mended to an address that its wording has left" with scenarios {
  toc = "# Contents\n\nRead these in order: [installing](ch1.md), and then [paying](ch2.md).\n"
  before: Files = [
    ("toc.md", toc),
    ("ch1.md", "# Chapter 1\n\n{download}"),
    ("ch2.md", "# Chapter 2\n\n{invoices}"),
  ]
  after: Files = [
    ("front/toc.md", toc),
    ("ch1.md", "# Chapter 1\n\nCheck first that your machine has four gigabytes of free memory.\n"),
    ("ch2.md", "# Chapter 2\n\n{download}"),
    ("ch3.md", "# Chapter 3\n\n{invoices}"),
  ]
  expected = """
    docs/front/toc.md:3: ch1.md is left: it could mean several places
        maybe ../ch2.md
        maybe ../ch1.md
    docs/front/toc.md:3: ch2.md -> ../ch3.md
    Mended 1 link in 1 page. Left 1 link for you to check.

    """
  check_run(before, after, [("front/toc.md", toc.replace("ch2.md", "../ch3.md"))], 1, expected)
}

// Ids and HTML anchors

test "a heading keeps its links if it keeps its id, as MkDocs writes that" with scenarios {
  links = "[Install](g.md#install)\n[Billing](g.md#billing)\n[Accounts](g.md#accounts)\n"
  check_run(
    [
      ("i.md", links),
      ("g.md", "# Install\n\n{download}\n## Billing\n\n{invoices}\n## Accounts\n\n{password}"),
    ],
    [
      ("i.md", links),
      (
        "g.md",
        "# Setting up \{ #install }\n\n{download}\n## Paying \{: #billing .wide }\n\n{invoices}",
      ),
      ("a.md", "# Passwords \{ #reset }\n\n{password}"),
    ],
    [("i.md", links.replace("g.md#accounts", "a.md#reset"))],
    0,
    "docs/i.md:3: g.md#accounts -> a.md#reset\nMended 1 link in 1 page.\n",
  )
}

test "braces with no id are part of a heading's anchor" with scenarios {
  links = "[One user](g.md#get-usersid)\n[Install](g.md#install--wide-)\n"
  text = "# GET /users/\{id}\n\n{password}\n## Install \{ .wide }\n\n{download}"
  expected = """
    docs/i.md:1: g.md#get-usersid -> s/g.md#get-usersid
    docs/i.md:2: g.md#install--wide- -> s/g.md#install--wide-
    Mended 2 links in 1 page.

    """
  check_run(
    [("i.md", links), ("g.md", text)],
    [("i.md", links), ("s/g.md", text)],
    [("i.md", links.replace("g.md", "s/g.md"))],
    0,
    expected,
  )
}

test "a link to an HTML anchor goes with the item or the figure that holds it" with scenarios {
  links = """
    [Installer](g.md#install)
    [Invoices](g.md#billing)
    [Figure 1](h.md#fig-1)
    [Figure 2](h.md#fig-2)

    """
  first = "# Terms\n\n- {download.trim()} <a id=\"install\"></a>\n"
  moved = "- {invoices.trim()} <a id=\"billing\"></a>\n"
  last = "- {password.trim()} <a id=\"accounts\"></a>\n"
  one = figure(1, "How the parts of one server fit together")
  two = figure(2, "Where a request waits before it gets its answer")
  rotation = "Logs are rotated weekly, and older ones get compressed to save room.\n"
  seats = "Each team may invite as many guests as it has paid seats.\n"
  before: Files = [
    ("i.md", links),
    ("g.md", first + moved + last),
    ("h.md", "# Guide\n\n{backups}\n{one}\n{rotation}\n{two}\n{seats}"),
  ]
  after: Files = [
    ("i.md", links),
    ("g.md", first + last),
    ("b.md", "# Money\n\n{moved}"),
    ("h.md", "# Guide\n\n{backups}\n{rotation}\n{seats}"),
    ("f.md", "# Figures\n\n{one}"),
  ]
  mended =
    ("i.md", links.replace("g.md#billing", "b.md#billing").replace("h.md#fig-1", "f.md#fig-1"))
  expected = """
    docs/i.md:2: g.md#billing -> b.md#billing
    docs/i.md:3: h.md#fig-1 -> f.md#fig-1
    docs/i.md:4: h.md#fig-2 is left: it led to something that's gone
    Mended 2 links in 1 page. Left 1 link for you to check.

    """
  check_run(before, after, [mended], 1, expected)

  again = """
    docs/i.md:4: h.md#fig-2 is left: it led to something that's gone
    Mended 0 links in 0 pages. Left 1 link for you to check.

    """
  check_run(before, after[1..] + [mended], [], 1, again)
}

test "each figure in one HTML block holds its own anchor" with scenarios {
  links = "[Figure 1](g.md#fig-1)\n[Figure 2](g.md#fig-2)\n[Figure 3](g.md#fig-3)\n"
  start = "# Guide\n\n{download}\n<div>\n{figure(1, "How the parts of one server fit together")}"
  two = figure(2, "Where a request waits before it gets its answer")
  three = figure(3, "Which disks hold each nightly backup")
  after: Files = [
    ("i.md", links),
    ("g.md", "{start}</div>\n"),
    ("f.md", "# Figures\n\n{two.replace("fig-2", "queue")}"),
  ]
  expected = """
    docs/i.md:2: g.md#fig-2 -> f.md#queue
    docs/i.md:3: g.md#fig-3 is left: it led to something that's gone
    Mended 1 link in 1 page. Left 1 link for you to check.

    """
  check_run(
    [("i.md", links), ("g.md", "{start}{two}{three}</div>\n")],
    after,
    [("i.md", links.replace("g.md#fig-2", "f.md#queue"))],
    1,
    expected,
  )
}

// Namesakes

test "a link to a deleted section isn't sent to a namesake that was there all along"
    with scenarios {
  links = ("i.md", "{methods}[What a backup returns](cli.md#returns-1)\n")
  reset = "# Reset\n{password}## Returns\nNothing.\n"
  before: Files = [
    links,
    ("api.md", "{client}# Server\n## Methods\n{listen}"),
    ("cli.md", "{reset}# Backup\n{backups}## Returns\nNothing.\n"),
  ]
  expected = """
    docs/i.md:2: api.md#methods-1 is left: it led to something that's gone
    docs/i.md:3: cli.md#returns-1 is left: it led to something that's gone
    Mended 0 links in 0 pages. Left 2 links for you to check.

    """
  check_run(before, [links, ("api.md", client), ("cli.md", reset)], [], 1, expected)
}

test "a link to a section is sent to its namesake if its subsections were moved under that"
    with scenarios {
  check_run(
    [("i.md", methods), ("api.md", "{client}# Server\n## Methods\n{listen}")],
    [("i.md", methods), ("api.md", client + listen)],
    [("i.md", methods.replace("methods-1", "methods"))],
    0,
    "docs/i.md:2: api.md#methods-1 -> api.md#methods\nMended 1 link in 1 page.\n",
  )
}
