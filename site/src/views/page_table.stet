// Every page in one table, to sort and search.
import extra/data_table { DataTable }
import ../inventory { Entry, take_inventory }
import ../preview
import ../workspace
import ./parts { PageLink }

pub view PageTable() {
  live columns = [
    data_table.column("title", "Page", cell_class: "wrap"),
    data_table.column("address", "Address", cell_class: "wrap"),
    data_table.column("clicks", "Clicks from home"),
    data_table.column("text_links_in", "Text links in"),
    data_table.column("menu_links_in", "Menu links in"),
    data_table.column("links_out", "Links out"),
    data_table.column("strands", "Would strand"),
  ]
  live entries = take_inventory(workspace.today, preview.strands)
  live table = data_table.table(@entries, entry => entry.address, @columns, default_sort: "-clicks")

  <header class="intro">
    <div>
      <h2>"All pages"</h2>
      <p>"How deep each page lies, and how many others it would strand if it were retired."</p>
    </div>
  </header>
  <section class="panel">
    <DataTable table={@table} label="All pages">
      view cell(entry, field) {
        match field {
          "title" => <Name entry={entry}/>
          "address" => <span class="hops"><code>{entry.address}</code></span>
          "clicks" => <Clicks clicks={entry.clicks}/>
          else => "{@table.cell_text(entry, field)}"
        }
      }
    </DataTable>
  </section>
}

view Name(entry: Entry) {
  <span>
    <PageLink page={entry.address}/>
    if entry.is_dead_end { " " <span class="badge warning">"Dead end"</span> }
  </span>
}

view Clicks(clicks: Int?) {
  if clicks is some(count) {
    <span><span class="pips" style.width="{min(count, 10) * 12}px"></span>"{count}"</span>
  } else {
    <span class="badge danger">"Unreachable"</span>
  }
}
