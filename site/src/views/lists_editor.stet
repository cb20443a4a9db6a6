// Where the three lists are pasted. Each change counts at once, so there's nothing to submit.
import uploads
import extra/code_view { CodeField, Mark }
import widgets/toasts
import ../example { example_lists }
import ../lists { ListName, Lists, Note }
import ../navigation
import ../rows { with_line_feeds }
import ../undoable
import ../workspace
import ./parts { Count, ShortList }

table hint(list: ListName) -> Str {
  :pages     => "An address, then its title. Home is /, or else the first page."
  :links     => "The page it's on, where it points, then menu or text."
  :redirects => "The old address, the new one, then a status if it isn't 301."
}

table sample(list: ListName) -> Str {
  :pages     => "/about About us"
  :links     => "/ /about menu"
  :redirects => "/about.html /about"
}

action open_file(list: ListName, files: List<File>) {
  queue if running

  file = files.first() else return
  if await Files.read_text(file) is some(text) {
    undoable.replace_list(list, text, "{Files.name(file)} is now the list of {list.name}.")
  } else {
    toasts.show("That file isn't text. Save it as CSV in UTF-8, and try again.", kind: :error)
  }
}

pub view ListsEditor() {
  <header class="intro">
    <div>
      <h2>"Your lists"</h2>
      <p>
        "Paste one item to a line, split by spaces, tabs or commas. It all stays in this browser."
      </p>
    </div>
    <button
      disabled={workspace.pasted == Lists {}}
      on.click={undoable.start_over(Lists {}, "The lists were cleared.")}
    >
      "Clear all"
    </button>
    <button
      disabled={workspace.is_example}
      on.click={undoable.start_over(example_lists, "The example was loaded.")}
    >
      "Load the example"
    </button>
    <a class="button primary" href={navigation.to_screen(:explore)}>"Explore this site"</a>
  </header>
  <div class="cards">
    for list in ListName.all { <ListEditor list={list}/> }
  </div>
}

view ListEditor(list: ListName) {
  live saved: Text = workspace.pasted.text_of(list)
  live notes = workspace.notes.filter(note => note.list == list).sorted_by(note => note.line)
  var text = @saved

  task follow_saved {
    restart on @saved

    @text = @saved
  }

  <uploads.DropZone class="panel" id="list-of-{list.name}" on.files={open_file(list, value)}>
    <header>
      <h3>{list.label}<Count of={items_read(list)}/></h3>
      <uploads.FileButton
        class="small"
        aria-label="Open a file of {list.name}"
        multiple={false}
        on.files={open_file(list, value)}
      >
        "Open a file"
      </uploads.FileButton>
    </header>
    <p class="muted">{hint(list)}<br/>"Like this: " <code>{sample(list)}</code></p>
    <CodeField
      aria-label="List of {list.name}"
      indent="\t"
      marks={underlines(@saved, @notes)}
      value={edit @text}
      on.input={undoable.type_in_list(list, value)}
    />
    <div class="notes">
      <ShortList items={@notes} first={4}>
        view row(note) { <strong>"Line {note.line}: "</strong> {note.message} }
      </ShortList>
    </div>
  </uploads.DropZone>
}

fn items_read(list: ListName) -> Int {
  match list {
    :pages => workspace.today.site.pages.size
    :links => workspace.today.site.links.size
    :redirects => workspace.today.site.rules.size
  }
}

fn underlines(text: Str, notes: [Note]) -> List<Mark> {
  plain = with_line_feeds(text)
  lines = plain.lines()
  notes.map(note => Mark { line: note.line, start: 0, end: lines[note.line - 1].size })
}
