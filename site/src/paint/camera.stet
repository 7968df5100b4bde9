// Where the plane of the worlds falls on a picture.
import ../rules/shape { Bounds }

// The point (`focus`, 0) is drawn at (`middle_x`, `middle_y`), and a unit of length takes `scale`.
pub data Camera { focus: F64, middle_x: F64, middle_y: F64, scale: F64 }

// Fits the bounds into a square of this side, round the given middle.
pub fn Camera.fit(bounds: Bounds, middle_x: F64, middle_y: F64, side: F64) -> Camera {
  Camera {
    focus: (bounds.left + bounds.right) / 2.0,
    middle_x,
    middle_y,
    scale: side / bounds.size(),
  }
}

pub fn Camera.x(self, x: F64) -> F64 { @middle_x + (x - @focus) * @scale }

// A canvas counts downward, so y is flipped. Otherwise counterclockwise would look clockwise.
pub fn Camera.y(self, y: F64) -> F64 { @middle_y - y * @scale }

expect Camera.fit(Bounds { left: -1.0, right: 3.0, top: 1.0 }, 50.0, 60.0, 80.0).x(3.0) == 90.0
expect Camera.fit(Bounds { left: 0.0, right: 1.0, top: 2.0 }, 50.0, 60.0, 80.0).y(2.0) == 20.0
