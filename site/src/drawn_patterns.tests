// Generated lists of patterns, and addresses to try them on.
import ./lists { Lists, read_lists }
import ./servers { model_pages }
import ./website { Website }

// There are so few of these that generated rules often cover each other, chain and loop.
const folders: List<Text> = [
  "/a/", "/b/", "/c/", "/a/b/", "/b/a/", "/", "https://old.example/", "http://www.example.org/b/",
]

pub data DrawnAddress { folder: Int where 0 <= it <= 7, name: Int where 0 <= it <= 3 }

pub fn lines_of(rules: [(DrawnAddress, DrawnAddress)]) -> List<Text> {
  rules.map(((from, to)) => {
    old_name = ["*", "*", "*", "x"][from.name]
    new_name =
      ["*", ":splat", "x", "y"][to.name + if old_name == "x" and to.name < 2 { 2 } else { 0 }]
    "{folders[from.folder]}{old_name} {folders[to.folder]}{new_name}"
  })
}

pub fn site_from(lines: [Text]) -> Website {
  read_lists(Lists { pages: model_pages, redirects: lines.join("\n") }).site
}

pub fn sample_addresses() -> List<Text> {
  rests: List<Text> = ["", "x", "y", "z", "a/x", "a/z", "b/x", "b/z", "a/b/x", "b/a/x", "c/x"]
  folders.flat_map(folder => rests.map(rest => folder + rest))
}
