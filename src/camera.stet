// Which part of the table is on the screen. A character shows two pixels, one above the other.
import ./grid { Point }
import ./hide { Hide }

// How many cells wide a pixel is. The widest shows the largest table on a small terminal.
const max_scale = 32
pub type Scale = Int where 1 <= it <= max_scale

// `left` and `top` are in pixels.
pub data Camera { scale: Scale = 2, left: Int = 0, top: Int = 0 }

pub fn Camera.zoom_in(edit self) { @scale = max(@scale / 2, 1) }
pub fn Camera.zoom_out(edit self) { @scale = min(@scale * 2, max_scale) }

pub fn Camera.pixel_of(self, cell: Point) -> Point {
  Point { x: cell.x.floor_div(@scale) - @left, y: cell.y.floor_div(@scale) - @top }
}

// The top left cell of a pixel.
pub fn Camera.cell_of(self, x: Int, y: Int) -> Point {
  Point { x: (@left + x) * @scale, y: (@top + y) * @scale }
}

// Scrolls as little as it takes to keep the cursor away from the edges of a view of so many pixels.
pub fn Camera.follow(edit self, cursor: Point, hide: Hide, width: Size, height: Size) {
  @left = scrolled(@left, cursor.x / @scale, width, hide.width.ceil_div(@scale))
  @top = scrolled(@top, cursor.y / @scale, height, hide.height.ceil_div(@scale))
}

fn scrolled(start: Int, cursor: Int, view: Size, whole: Int) -> Int {
  claim if 0 <= cursor < whole and view > 0 { result <= cursor < result + view }

  if whole <= view { return (whole - view) / 2 }
  margin = view / 3
  min(max(start, cursor + margin + 1 - view), cursor - margin).clamp(0, whole - view)
}

test "a small table is centered, and a large one scrolls only near the view's edge" {
  expect scrolled(0, 3, 30, 10) == -10
  expect [0, 19, 20, 99].map(cursor => scrolled(0, cursor, 30, 100)) == [0, 0, 1, 70]
}
