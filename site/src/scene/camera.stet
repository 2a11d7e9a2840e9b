// The scene is measured in sections. x runs right from the hearth's left edge, and y runs down
// from the ground, so all that's in the air has a negative y.
import ../hand { Spot }
import ../section { columns }

pub const row_height = 0.85
pub const hearth_width = F64(columns)
pub const hearth_middle = hearth_width / 2.0

// This much is in view on any screen.
const least_width = 10.6
const least_sky = 8.7
const least_ground = 1.3

// `scale` is pixels to a section, and `x` and `y` are the pixel of the scene's origin.
pub data Camera { width: F64, height: F64, scale: F64, x: F64, y: F64 }

pub fn Camera.new(width: F64, height: F64) -> Camera {
  scale = max(min(width / least_width, height / (least_sky + least_ground)), 1.0)
  spare = height - (least_sky + least_ground) * scale
  Camera {
    width,
    height,
    scale,
    x: width / 2.0 - hearth_middle * scale,
    y: least_sky * scale + spare * 0.7,
  }
}

pub fn Camera.left(self) -> F64 { -@x / @scale }
pub fn Camera.right(self) -> F64 { (@width - @x) / @scale }
pub fn Camera.top(self) -> F64 { -@y / @scale }
pub fn Camera.bottom(self) -> F64 { (@height - @y) / @scale }

pub fn Camera.spot_at(self, x: F64, y: F64) -> Spot {
  Spot { column: (x - @x) / @scale, row: (@y - y) / @scale / row_height }
}

// The y of the top of a section in this row.
pub fn top_of_row(row: F64) -> F64 { -(row + 1.0) * row_height }
