// The map of the site, whose color deepens with each click from home.
import extra/zoomable { Zoom, Zoomable }
import ../labels
import ../layout { Group, Layout, Point, cell_width, curve, last_column }
import ../scene { Mark, Scene, Stroke }
import ../website { Placement }
import ../workspace

live common_ending = labels.common_ending(workspace.today.site.pages.values())

// `verb` says what picking a page does, and the children are the map's legend.
pub view DepthMap(scene: Scene, verb: Str, on.pick: Text, children: view()) {
  live map = Layout(workspace.today, Set.of(scene.marks.keys()))
  var zoom = Zoom()

  fn follow_keyboard(point: Point) {
    // A press gives a page the focus too, but mustn't move it from under the pointer.
    if Window.find(".stop:focus-visible", "").is_empty() { return }

    // The page goes as near the middle as it can while the map still covers its frame.
    margin = 0.5 / @zoom.scale
    x = (F64(point.x) / F64(@map.width)).clamp(margin, 1.0 - margin)
    y = (F64(point.y) / F64(@map.height)).clamp(margin, 1.0 - margin)
    @zoom = Zoom(scale: @zoom.scale, x: x, y: y)

    // The browser scrolls to where the page was before the map moved.
    Window.scroll_into_view(stop_id(point))
  }

  <figure class="map">
    <Zoomable label="Map of the site" zoom={edit @zoom}>
      <svg class="chart" viewBox="0 0 {@map.width} {@map.height}">
        <Backdrop map={@map}/>
        for i, line in scene.lines key i {
          from = @map.points.get(line.from) else continue
          to = @map.points.get(line.to) else continue
          <path
            class="line as-{line.stroke.name} in-{line.placement.name}"
            d={curve(from, to, line.stroke.bow)}
          />
        }
        for page in @map.points.keys() {
          point = @map.points.get(page) else continue
          <Stop
            page={page}
            point={point}
            room={@map.room_at(point)}
            mark={scene.marks.get(page)}
            verb={verb}
            on.pick={on.pick(page)}
            on.focus={follow_keyboard(point)}
          />
        }
      </svg>
    </Zoomable>
    <figcaption>children()</figcaption>
  </figure>
}

view Backdrop(map: Layout) {
  for clicks, column in map.columns key clicks {
    <g class="column" transform="translate({clicks * map.column_width} 0)">
      <rect width={map.column_width} height={map.tray_top} opacity="{2 + clicks * 4}%"/>
      <Heading x={map.column_width / 2} title={column_title(clicks)} group={column}/>
    </g>
  }
  <g class="tray" class.occupied={map.tray.pages > 0} transform="translate(0 {map.tray_top})">
    <rect width={map.width} height={map.height - map.tray_top}/>
    <Heading x={cell_width / 2} title="Unreachable" group={map.tray}/>
  </g>
}

fn column_title(clicks: Int) -> Text {
  if clicks == last_column { "{clicks}+ clicks" } else { clicks.with_noun("click", "clicks") }
}

view Heading(x: Int, title: Str, group: Group) {
  <text class="heading" x={x} y="29">{title}</text>
  <text class="tally" x={x} y="46">
    if group.left_out > 0 { "{group.pages - group.left_out} of " }
    {group.pages.with_noun("page", "pages")}
  </text>
}

fn stop_id(point: Point) -> HtmlName { "stop-{point.x}-{point.y}" }

view Stop(page: Text, point: Point, room: Int, mark: Mark?, verb: Str, on.pick, on.focus) {
  live title = workspace.today.site.title(page)
  live label = labels.fitted(labels.without_ending(@title, @common_ending), room)
  live width = max(labels.width_of(@label), 120.0)

  <g
    id={stop_id(point)}
    class="stop"
    data-mark={mark?.name}
    transform="translate({point.x} {point.y})"
    role="button"
    tabindex="0"
    aria-label="{verb} {@title}"
    aria-current={if mark == :here { "location" }}
    aria-pressed={if mark == :retired { "true" }}
    data-tip="{@title} · {page}"
    on.focus={on.focus()}
    on.click={on.pick()}
    on.keydown.enter={on.pick()}
    on.keydown.space.prevent={on.pick()}
  >
    <rect class="target" x={-@width / 2.0} y="-14" width={@width} height="42" rx="8"/>
    <circle class="halo" r="13"/>
    <Dot is_dead_end={workspace.today.dead_ends.has(page)}/>
    <text y="22">{@label}</text>
  </g>
}

view Dot(is_dead_end: Bool) {
  if is_dead_end {
    <rect class="dot dead-end" x="-5.5" y="-5.5" width="11" height="11"/>
  } else {
    <circle class="dot" r="6"/>
  }
}

pub view LineKey(label: Str, stroke: Stroke, placement: Placement = :text) {
  <span class="key">
    <svg viewBox="-12 -8 24 16" aria-hidden="true">
      <path class="line as-{stroke.name} in-{placement.name}" d="M-10 0 H10"/>
    </svg>
    {label}
  </span>
}

pub view DeadEndKey() {
  <span class="key">
    <svg viewBox="-12 -8 24 16" aria-hidden="true"><Dot is_dead_end={true}/></svg>
    "Dead end"
  </span>
}

pub view MarkKey(label: Str, mark: Mark) {
  <span class="key">
    <svg viewBox="-12 -8 24 16" aria-hidden="true" data-mark={mark.name}>
      <Dot is_dead_end={false}/>
    </svg>
    {label}
  </span>
}
