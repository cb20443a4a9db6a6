// An invented aquarium's site, which has been redesigned before and has one of every kind of fault.
import ./lists { Lists }
import ./rows { read_rows }

const pages: Str = embed "example/pages.txt"
const text_links: Str = embed "example/links.txt"
const redirects: Str = embed "example/redirects.txt"

const menu: List<Text> = ["/", "/visit", "/animals", "/learn", "/news", "/about"]

const pages_with_no_menu: List<Text> = [
  "/animals/glow-lab", "/learn/tide-pools.pdf", "/gala", "/gala/auction",
]

pub const example_lists = Lists { pages, links: text_links + menu_links(), redirects }

fn menu_links() -> Text {
  var lines = "\n# The main menu\n"
  for row in read_rows(pages) {
    from = row.cell(0)
    if pages_with_no_menu.has(from) { continue }
    for to in menu {
      if to != from { lines.add("{from} {to} menu\n") }
    }
  }

  lines
}
