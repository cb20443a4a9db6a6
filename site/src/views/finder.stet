import widgets/combobox { Combobox }
import ../search { best_matches, section_typed }
import ../workspace

// A field for picking one of some addresses, which empties itself afterward. One that
// `offers_sections` takes a pattern too, for all of the pages that it matches.
pub view Finder(
  label: Str,
  among: [Text],
  on.pick: Text,
  placeholder: Str? = none,
  offers_sections: Bool = false,
) {
  var typed = ""
  live section = if offers_sections { section_typed(workspace.today.site, @typed) } else { none }
  live options: List<Text> = if @section is some(pattern) {
    [pattern]
  } else {
    best_matches(workspace.today.site, among, @typed)
  }

  <div>
    <Combobox
      aria-label={label}
      placeholder={placeholder else label}
      mode={:auto_highlight}
      no_options="No page matches."
      text={@typed}
      options={@options}
      on.input={@typed = value}
      on.pick={
        @typed = ""
        on.pick(value)
      }
    >
      view row(address) {
        <span>
          if @section == address {
            {workspace.today.site.names().pages_under(address).size.with_noun("page", "pages")}
          } else {
            {workspace.today.site.title(address)}
          }
          " "
          <span class="hops">
            if workspace.today.site.forwards(address) { "Redirect" } else { {address} }
          </span>
        </span>
      }
    </Combobox>
  </div>
}
