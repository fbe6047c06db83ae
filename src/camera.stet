// The camera has no perspective, so a child is the same size anywhere in a picture.
import vectors
import ./geometry { Turn, Vec, about_x, about_y, up }
import ./picture { Point, point }
import ./solid { Ray, Shape, Solid }

// It looks along the -z of its axes. `scale` is in pixels to a meter.
pub data Camera { axes: Turn, scale: F64 }

pub fn Camera.new(yaw_degrees: F64, pitch_degrees: F64, scale: F64) -> Camera {
  Camera {
    axes: about_y(yaw_degrees.to_radians()).times(about_x(-pitch_degrees.to_radians())),
    scale,
  }
}

// Returns how many pixels a point is to the right of the origin, and below it.
pub fn Camera.project(self, at: Vec) -> Point {
  vectors.vec2(at.dot(@axes.x), -at.dot(@axes.y)) * @scale
}

// What one picture shows. `anchor` is where the origin is in it.
pub data View { camera: Camera, width: Size, height: Size, anchor: Point }

// Frames a rectangle, whose corners are in meters to the right of the origin and above it.
pub fn Camera.view(self, low: Point, high: Point) -> View {
  (first, last) = ((low * @scale).map(F64.floor), (high * @scale).map(F64.ceil))
  View {
    camera: self,
    width: (last.x - first.x).to_int() else panic("a view has a finite width"),
    height: (last.y - first.y).to_int() else panic("a view has a finite height"),
    anchor: vectors.vec2(-first.x, last.y),
  }
}

// A rectangle that grows to hold what has to be seen. Its corners are as `view` takes them.
pub data Frame { camera: Camera, low: Point, high: Point }

// The points that are `distance` along `normal` from the origin.
pub data Plane { normal: Vec, distance: F64 }

pub fn Frame.include(edit self, shape: Shape) {
  @stretch(shape.extent(@camera.axes.x), shape.extent(@camera.axes.y))
}

pub fn Frame.include_shadow(edit self, shape: Shape, sun: Vec, plane: Plane) {
  @stretch(
    shadow_extent(shape, @camera.axes.x, sun, plane),
    shadow_extent(shape, @camera.axes.y, sun, plane),
  )
}

// A frame leaves this much clear around all that it holds, which is 3 pixels.
fn Camera.border(self) -> Point { point(3, 3) / @scale }

fn Frame.stretch(edit self, across: (F64, F64), upward: (F64, F64)) {
  border = @camera.border()
  @low = @low.min(vectors.vec2(across.0, upward.0) - border)
  @high = @high.max(vectors.vec2(across.1, upward.1) + border)
}

pub fn Frame.include_point(edit self, at: Point) { @stretch((at.x, at.x), (at.y, at.y)) }

pub fn Frame.view(self) -> View { @camera.view(@low, @high) }

// Returns how far a shape's shadow on a plane starts and ends along `axis`.
pub fn shadow_extent(shape: Shape, axis: Vec, sun: Vec, plane: Plane) -> (F64, F64) {
  slant = sun.dot(axis) / sun.dot(plane.normal)
  (start, end) = shape.extent(axis - plane.normal * slant)
  (start + slant * plane.distance, end + slant * plane.distance)
}

// Frames the solids, and the whole of their shadows on a plane under each of the suns.
pub fn Camera.frame_around(self, solids: [Solid], suns: [Vec], plane: Plane) -> Frame {
  // The origin is a sprite's anchor, and needs its clear border even if the solids are to one side.
  var frame = Frame { camera: self, low: -@border(), high: @border() }
  for Solid { shape, .. } in solids {
    frame.include(shape)
    for sun in suns { frame.include_shadow(shape, sun, plane) }
  }

  frame
}

// Shows the solids and the whole of their shadows on open ground.
pub fn Camera.view_around(self, solids: [Solid], sun: Vec) -> View {
  @frame_around(solids, [sun], Plane { normal: up, distance: 0.0 }).view()
}

pub fn View.ray(self, pixel: Point) -> Ray {
  offset = (pixel - @anchor) / @camera.scale
  Ray { from: @camera.axes.x * offset.x - @camera.axes.y * offset.y, direction: -@camera.axes.z }
}
