// The tree as a vine that grows from the house. Its stems thicken with traffic, and wilt in
// silence.
import browser
import unicode
import extra/zoomable { Zoom, Zoomable }
import ../garden
import ../playback
import ../rules/layout { lay_out }
import ../rules/sensor { Id, house }
import ../rules/snapshot { Snapshot }
import ../selection

const least_width = 860.0
const least_aspect = 1.35
const least_column = 125.0
const margin = 62.0
const row_gap = 68.0
const longest_name = 17

// A name's size in the picture, as picture.css has it, and in pixels where it starts on a phone.
const name_size = 12.5
const readable_size = 12.0
const phone_screen = "(max-width: 40rem), (max-height: 30rem)"

data Point { x: F64, y: F64 }

live layout = lay_out(garden.network.sensors)
live columns_width = F64(@layout.last_column) * least_column + 2.0 * margin
live width = max(max(least_width, @columns_width), @height * least_aspect)
live height = F64(max(@layout.rows, 3)) * row_gap + 24.0
live total_rate = garden.network.sensors.sum(it => it.rate())

pub view Picture() {
  // The room for the whole picture, which is none unless it's on a phone.
  var room: Point? = none
  var zoom = Zoom()
  var started_at = 1.0
  live start = @room.map(readable_start) else Zoom()

  fn measure(svg: Element) {
    ResizeObserver(entries => {
      box = entries.last()?.content_rect else return
      if box.width == 0.0 or box.height == 0.0 { return }
      is_phone = window.match_media(phone_screen).matches
      @room = if is_phone { Point { x: box.width, y: box.height } } else { none }
    }).observe(svg)
  }

  // It follows the screen and the tree until she zooms.
  task start_readable {
    restart on @start.scale

    if @zoom.scale == @started_at { @zoom = @start }
    @started_at = @start.scale
  }

  <Zoomable
    label="Picture of the relay tree"
    class="picture"
    zoom={edit @zoom}
    most={max(8.0, 2.0 * @start.scale)}
  >
    <svg
      viewBox="0 0 {@width} {@height}"
      role="img"
      aria-label="The same tree as the outline"
      on.mount={measure(element)}
    >
      for now in playback.snapshots { <Stem now={now}/> }
      if selection.preview is some(move) {
        if point_of(move.sensor) is some(from) and point_of(move.relay) is some(to) {
          <path class="preview" d={arch(from, to)}/>
        }
      }
      <House/>
      for now in playback.snapshots { <Bud now={now}/> }
    </svg>
  </Zoomable>
  <p class="hint legend">
    "A ring is a battery's charge, a leaf is a link's quality, and a thicker stem carries more."
  </p>
}

// The house is at the left of the frame, with the names large enough to read.
fn readable_start(room: Point) -> Zoom {
  fit = min(room.x / @width, room.y / @height)
  scale = readable_size / (name_size * fit)
  left_edge = (1.0 - @width * fit / room.x) / 2.0
  if scale > 1.0 { Zoom(scale, left_edge + 0.5 / scale) } else { Zoom() }
}

fn point_of(id: Id) -> Point? {
  cell = try @layout.cells.get(id)
  column_gap = (@width - 2.0 * margin) / F64(max(@layout.last_column, 2))
  rows_down = cell.row - F64(@layout.rows - 1) / 2.0
  Point {
    x: (margin + F64(cell.column) * column_gap).round(),
    y: @height / 2.0 - 8.0 + rows_down * row_gap,
  }
}

fn curve(from: Point, to: Point) -> Text {
  middle = (from.x + to.x) / 2.0
  "M {from.x} {from.y} C {middle} {from.y} {middle} {to.y} {to.x} {to.y}"
}

// A sketched link bows out to one side, to stay clear of the stems that it would replace.
fn arch(from: Point, to: Point) -> Text {
  x = (from.x + to.x) / 2.0 + (to.y - from.y).abs() * 0.35
  y = (from.y + to.y) / 2.0 - min((to.x - from.x).abs() * 0.35, row_gap * 1.1)
  "M {from.x} {from.y} Q {x.round()} {y.round()} {to.x} {to.y}"
}

view Stem(now: Snapshot) {
  from = point_of(now.id) else return
  to = point_of(now.sensor.relay) else return
  thickness = if @total_rate == 0 {
    2.0
  } else {
    2.0 + 11.0 * F64(now.traffic.messages()) / F64(@total_rate)
  }

  <g class="stem is-{now.status.name}" class.broken={now.quality is none and now.status != :off}>
    <path class="stalk" d={curve(from, to)} stroke-width={thickness.to_fixed(1)}/>
    if playback.is_playing and now.status == :heard { <path class="sap" d={curve(from, to)}/> }
    <g transform="translate({(from.x + to.x) / 2.0} {(from.y + to.y) / 2.0})">
      <path class="leaf" d="M -25 0 C -13 -15 13 -14 21 0 C 13 14 -13 15 -25 0"/>
      <text y="3.5">
        if now.quality is some(quality) { "{quality}%" } else { "none" }
      </text>
    </g>
  </g>
}

view Bud(now: Snapshot) {
  at = point_of(now.id) else return

  // The click is a shortcut for the mouse. The keys select a sensor in the outline.
  <g
    role="presentation"
    class="bud is-{now.status.name}"
    class.is-low={now.is_low()}
    transform="translate({at.x} {at.y})"
    on.click={selection.select(now.id)}
  >
    <circle class="disc" class.selected={now.id == selection.id} r="22"/>
    <circle class="track" r="17"/>
    <circle class="charge" r="17" pathLength="100" stroke-dasharray="{now.percent} 100"/>
    <text class="percent" y="3.5">
      match now.status {
        :off => "Off"
        :flat => "flat"
        :heard | :cut_off => "{now.percent}%"
      }
    </text>
    <text class="name" y="36">{unicode.truncate(now.sensor.name, longest_name)}</text>
  </g>
}

view House() {
  at = point_of(house) else return

  <g transform="translate({at.x} {at.y})">
    <path class="walls" d="M -25 -8 L 0 -29 L 25 -8 V 22 H -25 Z"/>
    <path class="roof" d="M -31 -4 L 0 -30 L 31 -4 M 17 -17 V -28"/>
    <path class="openings" d="M -16 22 V 1 H -4 V 22 Z M 5 0 H 17 V 11 H 5 Z"/>
    <text class="name" y="38">"House"</text>
  </g>
}
