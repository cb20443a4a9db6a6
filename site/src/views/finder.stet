import widgets/combobox { Combobox }
import ../search { best_matches }
import ../workspace

// A field for picking one of some addresses, which empties itself afterward.
pub view Finder(label: Str, among: [Text], on.pick: Text, placeholder: Str? = none) {
  var typed = ""

  <div>
    <Combobox
      aria-label={label}
      placeholder={placeholder else label}
      mode={:auto_highlight}
      no_options="No page matches."
      text={@typed}
      options={best_matches(workspace.today.site, among, @typed)}
      on.input={@typed = value}
      on.pick={
        @typed = ""
        on.pick(value)
      }
    >
      view row(address) {
        <span>
          {workspace.today.site.title(address)} " "
          <span class="hops">
            if workspace.today.site.forwards(address) { "Redirect" } else { {address} }
          </span>
        </span>
      }
    </Combobox>
  </div>
}
