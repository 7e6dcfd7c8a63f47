// These tests run the real main on a simulated machine.
import server/scenarios { CommandResult, run_command }

fn with_files(files: [(Str, [u8])], scene: fn()) {
  scenarios.run(main, autostart: false, files: files, scene)
}

test "broken links are listed" with scenarios {
  with_files(
    [
      ("docs/a.md", "[b](sub/b.md#b) [c](c.md) [web](https://example.com) [hidden](.x/y.md)"),
      ("docs/sub/b.md", "# B\n![](../a.png) [a](../a.md#a)"),
      ("docs/a.png", "picture"),
      ("docs/.x/z.md", "[c](c.md)"),
    ],
    () => {
      expect run_command("docs") == CommandResult {
        exit_code: 1,
        stdout: "a.md: broken: c.md\nsub/b.md: broken: ../a.md#a\n",
      }
    },
  )
}

test "a folder that's missing" with scenarios {
  with_files([], () => {
    expect run_command("docs")
      == CommandResult { exit_code: 2, stderr: "mend-links: \"docs\": no such file or folder\n" }
  })
}
