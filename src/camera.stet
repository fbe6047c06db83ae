// The camera has no perspective, so a child is the same size anywhere in a picture.
import vectors
import ./geometry { Turn, Vec, about_x, about_y, up }
import ./picture { Point, point }
import ./solid { Ray, Solid }

// It looks along the -z of its axes. `scale` is in pixels to a meter.
pub data Camera { axes: Turn, scale: F64 }

pub fn Camera.new(yaw_degrees: F64, pitch_degrees: F64, scale: F64) -> Camera {
  Camera {
    axes: about_y(yaw_degrees.to_radians()).times(about_x(-pitch_degrees.to_radians())),
    scale,
  }
}

// Returns how many pixels a point is to the right of the origin, and below it.
pub fn Camera.project(self, at: Vec) -> Point {
  vectors.vec2(at.dot(@axes.x), -at.dot(@axes.y)) * @scale
}

// What one picture shows. `anchor` is where the origin is in it.
pub data View { camera: Camera, width: Size, height: Size, anchor: Point }

// Frames a rectangle, whose corners are in meters to the right of the origin and above it.
pub fn Camera.view(self, low: Point, high: Point) -> View {
  (first, last) = ((low * @scale).map(F64.floor), (high * @scale).map(F64.ceil))
  View {
    camera: self,
    width: (last.x - first.x).to_int() else panic("a view has a finite width"),
    height: (last.y - first.y).to_int() else panic("a view has a finite height"),
    anchor: vectors.vec2(-first.x, last.y),
  }
}

// Frames the solids and the whole of their shadows on open ground, with a clear border.
pub fn Camera.view_around(self, solids: [Solid], sun: Vec) -> View {
  var low = point(0, 0), high = point(0, 0)
  for (right, upward) in [(@axes.x, @axes.y), (of_shadow(@axes.x, sun), of_shadow(@axes.y, sun))] {
    for piece in solids {
      (across, along) = (piece.shape.extent(right), piece.shape.extent(upward))
      low = low.min(vectors.vec2(across.0, along.0))
      high = high.max(vectors.vec2(across.1, along.1))
    }
  }

  border = point(3, 3) / @scale
  @view(low - border, high + border)
}

// A point is as far along the result as its shadow on the ground is along `axis`.
fn of_shadow(axis: Vec, sun: Vec) -> Vec { axis - up * (sun.dot(axis) / sun.y) }

pub fn View.ray(self, pixel: Point) -> Ray {
  offset = (pixel - @anchor) / @camera.scale
  Ray { from: @camera.axes.x * offset.x - @camera.axes.y * offset.y, direction: -@camera.axes.z }
}
