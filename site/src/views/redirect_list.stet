// Each redirect's chain, beside the cleaned list to copy or download.
import browser
import fields
import icons { Icon }
import extra/code_view
import extra/data_table { DataTable }
import ../cleaned { Format }
import ../connections { Journey }
import ../preview
import ../website { Website }
import ../workspace
import ./parts { LandingBadge }

data Row { from: Text, skipped: Text, to: Text, hops: Int? }
Row is fields.Fields

var format = Format.plain
var wants_plan = false

live can_use_plan = preview.plan.any((_, heir) => heir is not none)

live source: Website = if @wants_plan and @can_use_plan {
  preview.planned.site
} else {
  workspace.today.site
}

live rows = @source.rules.map((from, _) => row_for(Journey(@source, from)))

fn row_for(journey: Journey) -> Row {
  if journey.landing == :looping {
    return Row { from: journey.start, skipped: "", to: "", hops: none }
  }

  last = journey.hops.size - 1
  Row {
    from: journey.start,
    skipped: journey.hops[..last].join(", "),
    to: journey.hops[last],
    hops: journey.hops.size,
  }
}

pub view RedirectList() {
  live shortened = @rows.count(row => not row.skipped.is_empty())
  live looping = @rows.count(row => row.hops is none)

  <header class="intro">
    <div>
      <h2>"Cleaned redirects"</h2>
      <p>
        "Each rule now gets to its final destination in one hop. "
        <span id="changes">
          "{@shortened.with_noun("chain", "chains")} shortened, and {@looping.with_noun("looping rule", "looping rules")} left out."
        </span>
      </p>
    </div>
    if @can_use_plan {
      <label>
        <input type="checkbox" role="switch" checked={edit @wants_plan}/>
        "Add the forwards from the retirement preview"
      </label>
    }
  </header>
  <div class="with-panel"><Chains/><Output/></div>
}

view Chains() {
  live columns = [
    data_table.column("from", "Old address", cell_class: "wrap"),
    data_table.column("skipped", "Hops skipped", cell_class: "wrap"),
    data_table.column("to", "Final destination", cell_class: "wrap"),
    data_table.column("hops", "Hops before"),
  ]
  live table = data_table.table(@rows, row => row.from, @columns)

  <section class="panel">
    <DataTable table={@table} label="Redirect chains" empty="There are no redirects in your lists.">
      view cell(row, field) {
        match field {
          "skipped" => <del class="muted">{row.skipped}</del>
          "to" => <span>"{row.to} " <LandingBadge landing={@source.landing(row.from)}/></span>
          else => "{@table.cell_text(row, field)}"
        }
      }
    </DataTable>
  </section>
}

view Output() {
  live text = cleaned.write(@source, @format)

  <section class="panel" aria-label="The cleaned list">
    <div class="row">
      <div class="segmented" role="group" aria-label="Format">
        for choice in Format.all {
          <button aria-pressed={choice == @format} on.click={@format = choice}>
            {choice.label}
          </button>
        }
      </div>
      <button class="primary end" on.click={Files.download(File([@text], @format.file_name))}>
        <Icon name={icons.download}/>"Download"
      </button>
    </div>
    if workspace.notes.any(note => note.list == :redirects) {
      <p class="alert warning">
        "Check the notes on your list of redirects first. A line that was skipped isn't in this list."
      </p>
    }
    <code_view.Code text={@text} title={@format.file_name} line_numbers={false}/>
  </section>
}
