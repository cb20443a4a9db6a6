// Each redirect's chain, beside the cleaned list to copy or download.
import browser
import fields
import icons { Icon }
import extra/code_view
import extra/data_table { DataTable }
import ../cleaned { CleanedList, Format }
import ../connections { Journey }
import ../pasted_order
import ../preview
import ../redirects { Rule }
import ../website { Website }
import ../workspace
import ./parts { LandingBadge }

data Row { from: Text, skipped: Text, to: Text, hops: Int? }
Row is fields.Fields

var format = Format.plain
var is_sorted = false
var wants_plan = false

live can_use_plan = preview.plan.any((_, heir) => heir is not none)

live source: Website = if @wants_plan and @can_use_plan {
  preview.afterward.site
} else {
  workspace.today.site
}

live list = CleanedList(@source)
live rows = @source.rules.map((from, _) => row_for(Journey(@source, from), @list.rules.get(from)))

fn row_for(journey: Journey, cleaned_rule: Rule?) -> Row {
  rule = cleaned_rule else return Row { from: journey.start, skipped: "", to: "", hops: none }
  last = journey.hops.find(rule.to) else panic("a cleaned rule points along its own chain")
  Row {
    from: journey.start,
    skipped: journey.hops[..last].join(", "),
    to: cleaned.spelled(rule),
    hops: last + 1,
  }
}

pub view RedirectList() {
  live shortened = @rows.count(row => not row.skipped.is_empty())
  live looping = @rows.count(row => row.hops is none)

  <header class="intro">
    <div>
      <h2>"Cleaned redirects"</h2>
      <p>
        "Each rule now gets to its final destination in one hop"
        if @list.flags.is_empty() { ". " } else { ", unless it's flagged. " }
        <span id="changes">
          "{@shortened.with_noun("chain", "chains")} shortened, and {@looping.with_noun("looping rule", "looping rules")} left out."
        </span>
      </p>
    </div>
    if @can_use_plan {
      <label>
        <input type="checkbox" role="switch" checked={edit @wants_plan}/>
        "Add the forwards from the retirement preview"
      </label>
    }
  </header>
  <div class="with-panel"><Chains/><Output/></div>
}

view Chains() {
  live columns = [
    data_table.column("from", "Old address", cell_class: "wrap"),
    data_table.column("skipped", "Hops skipped", cell_class: "wrap"),
    data_table.column("to", "Final destination", cell_class: "wrap"),
    data_table.column("hops", "Hops before"),
  ]
  live table = data_table.table(@rows, row => row.from, @columns)

  <section class="panel">
    <DataTable table={@table} label="Redirect chains" empty="There are no redirects in your lists.">
      view cell(row, field) {
        match field {
          "skipped" => <del class="muted">{row.skipped}</del>
          "to" => <Destination row={row}/>
          else => "{@table.cell_text(row, field)}"
        }
      }
    </DataTable>
  </section>
}

view Destination(row: Row) {
  <span>
    "{row.to} "
    if @source.rule_landing(row.from) is some(landing) { <LandingBadge landing={landing}/> }
    if @list.flags.get(row.from) is some(flag) {
      " " <span class="badge warning">{flag.label}</span>
    }
  </span>
}

view Output() {
  live text = @list.write(@format, @is_sorted)
  live on_wrong_host = @list.first_on_wrong_host()
  live needs_order = if @is_sorted {
    pasted_order.first_to_need_it(@list.rules, workspace.from_apache, @list.site_origin)
  } else {
    none
  }

  <section class="panel" aria-label="The cleaned list">
    <div class="row">
      <div class="segmented" role="group" aria-label="Format">
        for choice in Format.all {
          <button aria-pressed={choice == @format} on.click={@format = choice}>
            {choice.label}
          </button>
        }
      </div>
      <label><input type="checkbox" role="switch" checked={edit @is_sorted}/>"Sort A to Z"</label>
      <button class="primary end" on.click={Files.download(File([@text], @format.file_name))}>
        <Icon name={icons.download}/>"Download"
      </button>
    </div>
    if workspace.notes.any(note => note.list == :redirects) {
      <p class="alert warning">
        "Check the notes on your list of redirects first. A line that was skipped isn't in this list."
      </p>
    }
    if @on_wrong_host is some(from) {
      <p class="alert danger">
        <span>
          "After the rule for " <code>{from}</code>
          ", a browser would look on the wrong host, since your lists don't name your site. "
          "Write your first page as a whole URL."
        </span>
      </p>
    }
    if @needs_order is some(from) {
      <p class="alert warning">
        <span>
          "Your server may need the pasted order, because of the rule for " <code>{from}</code>
          ". In this order, one rule may take another's visitors."
        </span>
      </p>
    }
    <code_view.Code text={@text} title={@format.file_name} line_numbers={false}/>
  </section>
}
