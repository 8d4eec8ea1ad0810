// Which part of the map is in the frame.
import browser
import extra/gestures { Motion }
import extra/zoomable/zoom { Extent, Zoom, drawn_at, point_at }
import ../land/atlas { map_height, map_width, sheet }
import ../rules/grid { Cell }
import ../rules/point { Point, bounds }
import ./survey

pub const most_zoom = 4.0

// What's fitted fills at most this share of the frame, which leaves room for its labels.
const fitted_share = 0.8

var shown = Zoom()

pub live scale = @shown.scale

// In screen pixels. This is a guess until the frame has been measured.
pub var frame_width = 800.0

// Where the map's top left corner is, in percent of the frame.
pub live left = drawn_at(0.0, @shown.x, @shown.scale, fitted(100.0))
pub live top = drawn_at(0.0, @shown.y, @shown.scale, fitted(100.0))

task follow_the_map {
  restart on survey.id

  show_all()
}

pub fn measure(frame: HTMLElement) {
  ResizeObserver(_ => @frame_width = max(frame.get_bounding_client_rect().width, 1.0))
    .observe(frame)
}

pub fn show_all() { @shown = Zoom() }

// The map fills its frame exactly until it's zoomed.
fn fitted(pixels: F64) -> Extent { Extent.new(pixels, pixels) }

pub fn follow(motion: Motion, width: F64, height: F64) {
  @shown.follow(motion, fitted(width), fitted(height), most_zoom)
}

pub fn zoom_by(factor: F64) {
  follow(Motion { x: 50.0, y: 50.0, scale: factor }, 100.0, 100.0)
}

pub fn center_on(point: Point) {
  @shown = Zoom(@shown.scale, F64(point.x) / F64(map_width), F64(point.y) / F64(map_height))
  zoom_by(1.0)  // This pulls the view back inside the map's edges.
}

// Zooms and moves to fit these cells, as far as the zoom allows.
pub fn fit(cells: [Cell]) {
  (from, to) = bounds(sheet, cells)
  room = min(F64(map_width) / F64(to.x - from.x), F64(map_height) / F64(to.y - from.y))
  @shown = Zoom((fitted_share * room).clamp(1.0, most_zoom))
  center_on(Point { x: (from.x + to.x) / 2, y: (from.y + to.y) / 2 })
}

// How many screen pixels a distance on the map takes up, in a frame of this width.
pub fn in_pixels(distance: F64, width: F64) -> F64 { distance / F64(map_width) * width * @scale }

// Where a point of the map is drawn, from the frame's top left corner.
pub fn pixel_of(point: Point) -> (Int, Int) {
  height = @frame_width * F64(map_height) / F64(map_width)
  x = drawn_at(F64(point.x) / F64(map_width), @shown.x, @shown.scale, fitted(@frame_width))
  y = drawn_at(F64(point.y) / F64(map_height), @shown.y, @shown.scale, fitted(height))
  (x.round().to_int_clamped(), y.round().to_int_clamped())
}

// A stroke that runs off the map follows its edge.
pub fn point_of(event: PointerEvent) -> Point {
  across = point_at(event.x, @shown.x, @shown.scale, fitted(event.width))
  down = point_at(event.y, @shown.y, @shown.scale, fitted(event.height))
  Point {
    x: (across * F64(map_width)).round().to_int_clamped(0, map_width),
    y: (down * F64(map_height)).round().to_int_clamped(0, map_height),
  }
}
