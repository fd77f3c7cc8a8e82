// The picture itself: the dots, and the scenery and the trays that they move among.
import ../picture/geometry { Point }
import ../picture/labels { first_line, line_height, note_size }
import ../picture/measuring { shortened_to_fit, size_to_fit }
import ../picture/paint { Look, paint, tenths }
import ../picture/pointing { Target, target_at }
import ../picture/scene { fading }
import ../picture/scenery { Bar, Lane, Scenery, scenery_of }
import ../picture/shelf { Tray }
import ../state/comparing
import ../state/following
import ../state/player
import ../state/showing
import ../state/spotlight
import ../state/work
import ./tracing { Hovered, Numbers, Trace }

pub view Picture() {
  var pointer: Point? = none
  live target = if @pointer is some(point) { found_at(point) } else { none }
  live scenery = scenery_of(
    showing.film,
    showing.frame,
    player.playhead,
    pairs: comparing.difference?.figures else [],
  )

  fn found_at(point: Point) -> Target? {
    target_at(point, showing.film, showing.frame, player.playhead, showing.glide, @scenery.bars)
  }

  // allow(a11y): with a keyboard, rows and bars are picked from the tables.
  <svg
    class="picture"
    class.pointing={@target is not none}
    on.pointermove={@pointer = if event.touch { none } else { point_of(event) }}
    on.pointerleave={@pointer = none}
    on.click={
      @pointer = none
      if found_at(point_of(event)) is some(picked) { following.pick(picked.dot) }
    }
    viewBox="0 0 {showing.film.width} {showing.film.height}"
    role="img"
    aria-label={showing.caption.text}
  >
    <Axis scenery={@scenery}/>
    for tray in showing.film.shelf.trays { <TrayBox tray={tray}/> }
    for index, lane in @scenery.lanes key index { <LaneLabel lane={lane}/> }
    for bar in @scenery.bars { <BarShape bar={bar}/> }
    <Dots/>
    <Numbers/>
    if following.row is some(row) { <Trace row={row}/> }
    if @target is some(hovered) { <Hovered target={hovered}/> }
  </svg>
}

fn point_of(event: PointerEvent) -> Point {
  scale = showing.film.width / event.width
  Point { x: event.x * scale, y: event.y * scale }
}

view Dots() {
  live strokes = paint(showing.film, showing.frame, player.playhead, Look {
    hues: showing.hues.of_dot,
    is_lit: spotlight.is_lit,
    glide: showing.glide,
  })

  live waiting_opacity = 1.0 - 0.72 * fading(player.playhead.progress)

  <g class="dots" transform="scale({1.0 / tenths})">
    for stroke in @strokes {
      brush = stroke.brush
      <path
        class="{brush.layer.name} ink-{brush.hue}"
        class.dim={brush.is_dim}
        stroke-width={brush.width}
        opacity={if brush.layer == :waiting { @waiting_opacity } else { 1.0 }}
        d={stroke.path}
      />
    }
  </g>
}

view Axis(scenery: Scenery) {
  live plot = showing.film.plot

  <g class="axis" opacity={scenery.axis_opacity}>
    for index, tick in scenery.ticks key index {
      <line x1={@plot.left} x2={@plot.right()} y1={tick.y} y2={tick.y}/>
      <text x={@plot.left - 6.0} y={tick.y + 4.0}>{tick.label}</text>
    }
  </g>
}

view TrayBox(tray: Tray) {
  live box = tray.box

  step = work.story.steps.get(tray.step) else return

  <g
    class="tray"
    class.to-come={not showing.film.has_begun(player.playhead) or tray.step > player.playhead.clip}
  >
    <rect x={@box.left} y={@box.top} width={@box.width} height={@box.height} rx="8"/>
    <text class="name" x={@box.left + 9.0} y={@box.top + 17.0}>{step.kind().verb}</text>
    <text class="note" x={@box.left + 9.0} y={@box.top + 32.0}>
      {shortened_to_fit(step.detail(), @box.width - 12.0)}
    </text>
    <text class="count" x={@box.right() - 9.0} y={@box.top + 17.0}>
      {showing.frame.dropped_by(tray.step).with_commas()}
    </text>
  </g>
}

view LaneLabel(lane: Lane) {
  live box = lane.box

  <g class="lane" transform="translate({@box.center_x()} {@box.bottom()})">
    match lane.style {
      :large(name) => {
        <text class="name" y="21">{name}</text>
        <LaneNote lane={lane} y={37.0}/>
      }
      :small(first, second) => {
        <text class="name small" y="19">{first}</text>
        <text class="note small" y="32">{second}</text>
      }
      :stacked(lines, note_y) => {
        <text class="name fitted">
          for index, line in lines key index {
            // The space keeps the words apart for whoever copies or searches them.
            <tspan x="0" y={first_line + line_height * F64(index)}>
              {if index + 1 < lines.size { "{line} " } else { line }}
            </tspan>
          }
        </text>
        <LaneNote lane={lane} y={note_y}/>
      }
      :slanted(text, degrees, y, note_y) => {
        <text class="name fitted slanted" transform="translate(0 {y}) rotate({0.0 - degrees})">
          {text}
        </text>
        if note_y is some(level) { <LaneNote lane={lane} y={level}/> }
      }
    }
  </g>
}

view LaneNote(lane: Lane, y: F64) {
  if note_size(lane.note, lane.box) is some(size) {
    <text class="note" y={y} style.font-size="{size}px">{lane.note}</text>
  }
}

view BarShape(bar: Bar) {
  live box = bar.box

  <g class="bar ink-{showing.hues.of_dot.get(bar.dot) else 0}" opacity={bar.opacity}>
    <rect x={@box.left} y={@box.top} width={@box.width} height={@box.height} rx="3"/>
    if not bar.figure.is_empty() { <BarFigures bar={bar}/> }
  </g>
}

// They go beyond the bar's end, which is its bottom if it's negative.
view BarFigures(bar: Bar) {
  live box = bar.box
  live room = @box.width * 1.3

  if size_to_fit(bar.figure, @room, 15.0) is some(size) {
    y = if bar.is_negative { @box.bottom() + 25.0 } else { @box.top - 15.0 }
    <text class="figure" x={@box.center_x()} y={y} style.font-size="{size}px">{bar.figure}</text>
  }

  was = bar.was else return

  if was.y is some(y) {
    <line x1={@box.left - 5.0} x2={@box.right() + 5.0} y1={y} y2={y}/>
  }
  if size_to_fit("was {was.figure}", @room * 1.1, 11.0) is some(size) {
    y = if bar.is_negative { @box.bottom() + 39.0 } else { @box.top - 32.0 }
    <text class="was" x={@box.center_x()} y={y} style.font-size="{size}px">"was {was.figure}"</text>
  }
}
