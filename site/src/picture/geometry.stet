// Points, boxes and grids, in the stage's own units, which are about a pixel each.

pub data Point { x: F64, y: F64 }

pub fn mix(from: F64, to: F64, amount: F64) -> F64 { from + (to - from) * amount }

pub fn Point.toward(self, other: Point, amount: F64) -> Point {
  Point { x: mix(@x, other.x, amount), y: mix(@y, other.y, amount) }
}

pub fn Point.distance_to(self, other: Point) -> F64 {
  (across, down) = (other.x - @x, other.y - @y)
  (across * across + down * down).sqrt()
}

// A point on an arch between two others. Dots that leave one row of a grid for another would
// otherwise slide straight over their neighbors.
pub fn Point.arch_to(self, other: Point, amount: F64) -> Point {
  straight = @toward(other, amount)
  rise = min((other.x - @x).abs() * 0.12, min(@y, other.y) * 0.8)
  Point { x: straight.x, y: straight.y - rise * 4.0 * amount * (1.0 - amount) }
}

// Starts and ends gently.
pub fn ease(amount: F64) -> F64 { amount * amount * (3.0 - 2.0 * amount) }

pub data Box { left: F64, top: F64, width: F64, height: F64 }

pub fn Box.right(self) -> F64 { @left + @width }
pub fn Box.bottom(self) -> F64 { @top + @height }
pub fn Box.center_x(self) -> F64 { @left + @width / 2.0 }

pub fn Box.contains(self, point: Point) -> Bool {
  @left <= point.x <= @right() and @top <= point.y <= @bottom()
}

// One of `count` equal slices, from the left.
pub fn Box.slice(self, index: Int, count: Int) -> Box {
  width = @width / F64(count)
  Box { ..self, left: @left + width * F64(index), width }
}

pub fn Box.narrowed_to(self, width: F64) -> Box {
  Box { ..self, left: @center_x() - width / 2.0, width }
}

// The widest spacing, up to `most`, at which this many dots fit in the box.
pub fn Box.pitch_for(self, count: Int, most: F64) -> F64 {
  var pitch = min(most, (@width * @height / F64(max(count, 1))).sqrt())
  while pitch > 0.01 and (@width / pitch).floor() * (@height / pitch).floor() < F64(count) {
    pitch *= 0.99
  }

  pitch
}

// Places for dots, in reading order.
pub data Grid { left: F64, top: F64, pitch: F64, columns: Int }

pub fn Box.grid(self, pitch: F64) -> Grid {
  Grid { left: @left, top: @top, pitch, columns: (@width / pitch).floor().to_int_clamped(1) }
}

pub fn Grid.spot(self, index: Int) -> Point {
  Point {
    x: @left + @pitch * (F64(index % @columns) + 0.5),
    y: @top + @pitch * (F64(index / @columns) + 0.5),
  }
}

pub fn Grid.width(self) -> F64 { @pitch * F64(@columns) }

pub fn Grid.height_for(self, count: Int) -> F64 { @pitch * F64(count.ceil_div(@columns)) }

test "a grid's last dot is inside its box" (count: u16) {
  box = Box { left: 10.0, top: 20.0, width: 310.0, height: 47.0 }
  expect box.contains(box.grid(box.pitch_for(Int(count) + 1, 40.0)).spot(count))
}
