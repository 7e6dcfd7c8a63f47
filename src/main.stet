// The command: reads the folder, and lists the links in it that lead nowhere.
import cli
import io
import printf
import ./disk
import ./target

// Lists the broken relative links in a folder of Markdown pages.
data Options { docs: cli.File }

Options is cli.Cli { docs as "DOCS" }

const all_right: u8 = 0
const links_left: u8 = 1
const trouble: u8 = 2

fn run(options: Options) -> u8 {
  docs = disk.read_tree(options.docs.path())
  var exit_code = all_right
  for path, page in docs.pages {
    for link in page.sections.flat_map(section => section.links) {
      url = page.url(link)
      if target.parse(url) is some(relative) and docs.resolve(path, relative) is none {
        Console.print(printf.replace_control_chars("{path}: broken: {url.utf8_lossy()}"))
        exit_code = links_left
      }
    }
  }

  exit_code
}

fn main() -> u8 {
  options = cli.read<Options>("mend-links") catch e { return cli.report(e) }
  run(options) catch e { io.report(trouble, "mend-links: {e}") }
}
