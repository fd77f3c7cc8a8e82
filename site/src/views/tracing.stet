// What's drawn over the dots to tell them apart: their numbers, a followed row's path, and name
// tags.
import ../picture/geometry { Point }
import ../picture/measuring { rough_width, shortened_to_fit }
import ../picture/pointing { Target }
import ../picture/scale { figure_text }
import ../picture/scene { Pose }
import ../picture/wording { counted }
import ../rules/dot { row_name }
import ../state/player
import ../state/showing
import ../state/work

// A smaller dot has no room for its number.
const least_numbered_radius = 9.5

pub view Numbers() {
  live has_room = showing.film.layouts.any(
    layout => layout.scale is none and layout.radius >= least_numbered_radius
  )

  if @has_room {
    for dot in showing.frame.dots {
      pose = showing.glide.pose_of(dot, showing.film.pose_of(dot, player.playhead))
      if dot < work.story.row_count and pose.radius >= least_numbered_radius {
        <text class="number" x={pose.at.x} y={pose.at.y} font-size={min(pose.radius * 0.9, 15.0)}>
          {dot + 1}
        </text>
      }
    }
  }
}

pub view Trace(row: Size) {
  live path = showing.film.path_of(row)
  live points = @path.map(point => "{point.x.to_fixed(1)},{point.y.to_fixed(1)}").join(" ")
  live pose = showing.pose_of_row(row)

  <g class="trace">
    <polyline class="casing" points={@points}/>
    <polyline points={@points}/>
    <circle class="origin" cx={@path[0].x} cy={@path[0].y} r="3"/>
    <Tag pose={@pose} title={row_name(row)}/>
  </g>
}

pub view Hovered(target: Target) {
  dot = work.story.dots.get(target.dot) else return

  <g class="hovered"><Tag pose={target.pose} title={dot.name} detail={about(target.dot)}/></g>
}

fn about(dot: Size) -> Text {
  rows = showing.frame.ledger.weights().get(dot) else 0
  if work.story.dots[dot].figure is some(figure) {
    return "{figure_text(figure.value)}, holding {counted(rows, "row")}"
  }

  cells = shortened_to_fit(work.story.dots[dot].cells.map(cell => cell.label()).join(", "), 260.0)
  if rows > 1 { "{cells} (+{rows - 1} merged)" } else { cells }
}

// A ring round a dot, and a label that stays inside the stage.
view Tag(pose: Pose, title: Str, detail: Str = "") {
  live width = max(rough_width(title), rough_width(detail)) + 18.0
  live height = if detail.is_empty() { 22.0 } else { 38.0 }
  live above = pose.at.y - pose.radius - @height - 9.0

  // Above the dot, it could hide a tray's name or a bar's figure.
  live goes_below = @above < 0.0
    or showing.film.shelf.trays.any(tray => tray.box.contains(pose.at))
    or (showing.film.layouts.get(player.playhead.clip + 1)?.scale is not none)
  live corner = Point {
    x: max(min(pose.at.x - @width / 2.0, showing.film.width - @width - 2.0), 2.0),
    y: if @goes_below {
      min(pose.at.y + pose.radius + 9.0, showing.film.height - @height)
    } else {
      @above
    },
  }

  <circle class="ring" cx={pose.at.x} cy={pose.at.y} r={pose.radius + 3.5}/>
  <rect x={@corner.x} y={@corner.y} width={@width} height={@height} rx="6"/>
  <text class="title" x={@corner.x + @width / 2.0} y={@corner.y + 15.5}>{title}</text>
  if not detail.is_empty() {
    <text class="detail" x={@corner.x + @width / 2.0} y={@corner.y + 31.0}>{detail}</text>
  }
}
