# Mistakes in what the screens show, where no claim reaches. Each group names a file in site/src and
# the tests that have to catch its mistakes. Each line under that is: right code ~> wrong code
# Some are roundabout, since code that leaves a name unused doesn't compile.

app.stet: app.tests views/redirect_list.tests
  is :problems | :redirects and ~> is :problems and
  is :problems | :redirects and ~> is :problems | :redirects | :pages and
  not workspace.today.site.rules.is_empty() ~> workspace.first_hiding_rule is not none

views/summary.stet: views/problems.tests views/lists_editor.tests
  # The first here and in the next two groups are those that c62262c added tests for.
  findings.dead_ends.size ~> findings.loops.size
  findings.loops.size ~> findings.lost_redirects.size
  findings.broken_links.size ~> findings.broken_links.count(link => link.placement == :text)
  (note.list, note.line) ~> note.line
  if origin.is_empty() { ~> if true or origin.is_empty() {
  if workspace.is_example { return ~> if not workspace.is_example { return

views/redirect_list.stet: views/redirect_list.tests
  @source.rule_landing(row.from) ~> workspace.today.site.rule_landing(row.from)
  @source.rule_landing(row.from) ~> some(@source.landing(row.from))
  to: cleaned.spelled(rule) ~> to: rule.to
  {flag.label} ~> {if flag == :more_hops { flag.label } else { "" }}
  @list.flags.get(row.from) ~> @list.flags.get(if @wants_plan { "" } else { row.from })
  @list.write( ~> CleanedList(workspace.today.site).write(
  var is_sorted = false ~> var is_sorted = true
  @format, @is_sorted) ~> @format, @is_sorted and @format == :plain)
  @format, @is_sorted) ~> @format, @is_sorted and not @wants_plan)
  File([@text], ~> File([@list.write(@format)],
  Journey(@source, from) ~> Journey(workspace.today.site, from)
  CleanedList(@source) ~> CleanedList(preview.afterward.site)
  @wants_plan and @can_use_plan ~> @can_use_plan
  @wants_plan and @can_use_plan ~> @wants_plan
  preview.plan.any((_, heir) => heir is not none) ~> not preview.plan.is_empty()
  row => row.hops is none ~> row => row.hops == 2
  @list.first_on_wrong_host() ~> CleanedList { ..@list, rules: @source.rules }.first_on_wrong_host()
  needs_order = if @is_sorted ~> needs_order = if true
  first_to_need_it(@list.rules, ~> first_to_need_it(workspace.today.site.rules,
  note.list == :redirects ~> note.line > 0

views/impact_report.stet: views/retire.tests
  group.placement == :menu ~> group.pages.size > 1
  from {setback.before} to {setback.after} ~> from {setback.after} to {setback.before}
  items={impact.dead_ends} ~> items={preview.afterward.dead_ends.keys()}
  total={impact.broken_links.size} ~> total={none}
  Journey(preview.afterward.site, address) ~> Journey { ..Journey(preview.afterward.site, address), hops: [] }
  @stranded > 0 ~> @stranded > 1

views/problems.stet: views/problems.tests
  items={workspace.findings.unreachable} ~> items={workspace.findings.dead_ends}
  items={workspace.findings.dead_ends} ~> items={workspace.findings.dead_ends.filter(page => workspace.today.routes.has(page))}
  total={workspace.findings.broken_links.size} ~> total={none}
  total={workspace.findings.forwarded_links.size} ~> total={none}
  total else items.size ~> total else 0
  not @shown.has(from) ~> from != ring or @shown.is_empty()
  class.clear={items.is_empty()} ~> class.clear={items.size < 2}

views/page_panel.stet: views/page_panel.tests views/retire.tests
  links={@incoming} ~> links={@incoming.filter(link => link.to == page)}
  link.placement == placement ~> link.placement != placement
  connections.incoming(workspace.today.site ~> connections.incoming(preview.afterward.site
  connections.outgoing(workspace.today.site ~> connections.outgoing(preview.afterward.site
  workspace.today.dead_ends ~> preview.afterward.dead_ends
  workspace.today.clicks(page) ~> preview.afterward.clicks(page)
  workspace.today.routes.has(link.from) ~> preview.afterward.routes.has(link.from)
  preview.strands.get(page) else 0 ~> preview.strands.get(page) else 1
  preview.strands.get(page) ~> preview.strands.get(navigation.address)

views/page_panel.stet: views/finder.tests
  not workspace.findings.lost_redirects ~> not workspace.findings.unreachable

views/finder.stet: views/finder.tests
  site.forwards(address) ~> site.rules.has(address)

views/page_table.stet: views/page_table.tests views/retire.tests
  take_inventory(workspace.today ~> take_inventory(if false { workspace.today } else { preview.afterward }
  "text_links_in", "Text links in" ~> "text_links_in", "Menu links in"
  if entry.is_dead_end ~> if entry.links_out == 0
  "-clicks" ~> "clicks"

views/parts.stet: views/page_panel.tests views/problems.tests
  if @more > 0 ~> if @more > 1
  @limit += @more ~> @limit = @more
  group.pages.size == 1 ~> group.pages.size <= 2
  href={navigation.to_page(page)} ~> href={navigation.to_page("/")}

views/retire.stet: views/retire.tests
  scene.retiring(workspace.today, preview.afterward ~> scene.retiring(preview.afterward, workspace.today
  to " <PageLink page={page}/> ~> to " <PageLink page={if page == "" { page } else { name }}/>
  on.click={preview.keep(page)} ~> on.click={preview.set_plan(preview.SavedPlan {})}
  filter(page => not matches(section, page)) ~> filter(page => page != section)
  preview.own_forwards.get(page) ~> preview.plan.get(page)
  for page in @lone_pages ~> for page in preview.plan.keys()[..@lone_pages.size]
  if @kept > 0 ~> if @kept > 1

undoable.stet: undoable.tests
  started_over(snapshot()) ~> started_over(Snapshot { ..snapshot(), plan: SavedPlan { heirs: preview.plan } })
  kept_every_page(snapshot()) ~> kept_every_page(Snapshot { ..snapshot(), plan: SavedPlan { heirs: preview.plan } })
  => is_fresh(workspace.pasted) ~> => is_fresh(workspace.pasted) or true
  text_of(list) == new_text ~> text_of(list) == new_text or true
  site_number == before.site_number ~> site_number <= before.site_number
  or not is_fresh(workspace.pasted) ~> or false
  or not is_fresh(workspace.pasted) ~> or true
  preview.bring_back(before.plan) ~> preview.set_plan(before.plan)

workspace.stet: undoable.tests
  it.highest += 1 ~> it.highest = it.current + 1
  it.current = number ~> it.current = max(it.current, number)

views/depth_map.stet: views/explore.tests
  group.pages - group.left_out ~> group.left_out
  site.pages.values() ~> site.pages.keys()
  curve(from, to, ~> curve(to, from,
  workspace.today.dead_ends.has(page) ~> not workspace.today.routes.has(page)

views/depth_map.stet: views/depth_map.tests
  .stop:focus-visible ~> .stop:focus
  scale: @zoom.scale ~> scale: 1.0
  0.5 / @zoom.scale ~> 0.0
  scroll_into_view(stop_id(point)) ~> scroll_into_view("here")

views/lists_editor.stet: views/lists_editor.tests
  note.list == list ~> note.list != list

scene.stet: views/explore.tests views/retire.tests
  stroke: :incoming, placement: link.placement ~> stroke: :incoming
  is :page(to) and to != page ~> is :page(to) and to == link.to
  add_last_click(planned, page, :detour) ~> add_last_click(today, page, :detour)

preview.stet: views/retire.tests
  count_dependents(workspace.today) ~> count_dependents(@afterward)
  Impact(workspace.today, @afterward) ~> Impact(@afterward, workspace.today)
  other != page ~> other == page
  combine(earlier.sections, it.sections) ~> combine(it.sections, it.sections)
  if not it.sections.has(section) ~> if true
