// A mouse, a pen or a finger, at one moment.
import ./grid { Point }

// Where a finger is in the window, and how long a unit of the sand is there, all in pixels.
pub data Finger { x: F64, y: F64, unit: F64 }

// `id` tells apart pointers that are down together. `x` and `y` are in the grid's units, and may be
// off the grid. `cart_scale` is how much larger than life the carts are drawn under this pointer.
pub data Pointer { id: Int, x: F64, y: F64, cart_scale: F64, finger: Finger? = none }

// The point of the sand that's nearest.
pub fn Pointer.point(self) -> Point {
  Point { x: @x.to_int_clamped(0, grid.width - 1), y: @y.to_int_clamped(0, grid.height - 1) }
}
