// Plain geometry. From one set of numbers, a shape can be drawn, pressed on and given room.
import browser
import math { pi, tau }
import ../rules/grid { Point }

pub data Area { left: F64, top: F64, right: F64, bottom: F64 }

pub fn Area.square(x: F64, y: F64, radius: F64) -> Area {
  Area { left: x - radius, top: y - radius, right: x + radius, bottom: y + radius }
}

// The smallest area of whole units that holds all of these.
pub fn Area.around(areas: [Area]) -> Area {
  var all = areas[0]
  for area in areas {
    all = Area {
      left: min(all.left, area.left).floor(),
      top: min(all.top, area.top).floor(),
      right: max(all.right, area.right).ceil(),
      bottom: max(all.bottom, area.bottom).ceil(),
    }
  }

  all
}

pub fn Area.grown(self, margin: F64) -> Area {
  Area {
    left: @left - margin,
    top: @top - margin,
    right: @right + margin,
    bottom: @bottom + margin,
  }
}

pub fn Area.lowered(self, down: F64) -> Area {
  Area { ..self, top: @top + down, bottom: @bottom + down }
}

// Where this area is on the sand, when it's drawn round an origin.
pub fn Area.at(self, origin: Point, scale: F64) -> Area {
  (x, y) = (F64(origin.x), F64(origin.y))
  Area {
    left: x + @left * scale,
    top: y + @top * scale,
    right: x + @right * scale,
    bottom: y + @bottom * scale,
  }
}

pub fn Area.meets(self, others: [Area]) -> Bool {
  others.any(it => @left < it.right and it.left < @right and @top < it.bottom and it.top < @bottom)
}

// A slab has round corners. A dome is the top half of an ellipse, whose flat side is at `base`.
pub type Shape =
  | disc(x: F64, y: F64, radius: F64)
  | slab(left: F64, top: F64, across: F64, down: F64)
  | dome(half_width: F64, height: F64, base: F64)
  | polygon(corners: List<(F64, F64)>)

fn corner_radius(across: F64, down: F64) -> F64 { min(across, down) / 4.0 }

// This leaves the shape as the pen's path, ready to be outlined.
pub fn Shape.fill(self, pen: CanvasRenderingContext2D, color: Str) {
  pen.begin_path()
  match self {
    :disc(x, y, radius) => pen.arc(x, y, radius, 0, tau)
    :slab(left, top, across, down) =>
      pen.round_rect(left, top, across, down, corner_radius(across, down))
    :dome(half_width, height, base) => {
      pen.ellipse(0, base, half_width, height, 0, pi, tau)
      pen.close_path()
    }
    :polygon(corners) => {
      for (x, y) in corners { pen.line_to(x, y) }
      pen.close_path()
    }
  }

  pen.fill_style = color
  pen.fill()
}

// Whether a place is on the shape, once that has been made larger by a margin.
pub fn Shape.covers(self, x: F64, y: F64, margin: F64) -> Bool {
  match self {
    :disc(center_x, center_y, radius) => (x - center_x).hypot(y - center_y) <= radius + margin
    :slab(left, top, across, down) => {
      radius = corner_radius(across, down)
      nearest_x = x.clamp(left + radius, left + across - radius)
      nearest_y = y.clamp(top + radius, top + down - radius)
      (x - nearest_x).hypot(y - nearest_y) <= radius + margin
    }
    :dome(half_width, height, base) => y <= base + margin
      and (x / (half_width + margin)).hypot((y - base) / (height + margin)) <= 1.0
    :polygon(corners) => is_on_polygon(corners, x, y, margin)
  }
}

pub fn Shape.bounds(self) -> Area {
  match self {
    :disc(x, y, radius) => Area.square(x, y, radius)
    :slab(left, top, across, down) => Area { left, top, right: left + across, bottom: top + down }
    :dome(half_width, height, base) => Area {
      left: -half_width,
      top: base - height,
      right: half_width,
      bottom: base,
    }
    :polygon(corners) => Area.around(corners.map(((x, y)) => Area.square(x, y, 0.0)))
  }
}

// From inside a polygon, a line to the right crosses an odd number of its sides.
fn is_on_polygon(corners: [(F64, F64)], x: F64, y: F64, margin: F64) -> Bool {
  var is_inside = false
  for at, from in corners {
    to = corners[(at + 1) % corners.size]
    (across, down) = (to.0 - from.0, to.1 - from.1)
    if distance_to_line(x - from.0, y - from.1, (across, down)) <= margin { return true }
    if (from.1 > y) != (to.1 > y) and x < from.0 + across * (y - from.1) / down {
      is_inside = not is_inside
    }
  }

  is_inside
}

// How far a place is from the line that runs from 0, 0 to `end`.
pub fn distance_to_line(x: F64, y: F64, end: (F64, F64)) -> F64 {
  share = ((x * end.0 + y * end.1) / max(end.0 * end.0 + end.1 * end.1, 1.0)).clamp(0.0, 1.0)
  (x - share * end.0).hypot(y - share * end.1)
}
