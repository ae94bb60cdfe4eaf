// Shorthand for the shapes that the other painters use most.
import browser
import math { tau }
import ../rules/plane { Vector }

pub type Pen = CanvasRenderingContext2D

pub fn trace_circle(pen: Pen, center: Vector, radius: F64) {
  pen.begin_path()
  pen.arc(center.x, center.y, radius, 0, tau)
}

pub fn trace_line(pen: Pen, points: [Vector]) {
  pen.begin_path()
  for point in points { pen.line_to(point.x, point.y) }
}

pub fn stroke(pen: Pen, color: Str, width: F64) {
  pen.stroke_style = color
  pen.line_width = width
  pen.stroke()
}

pub fn fill(pen: Pen, color: Str) {
  pen.fill_style = color
  pen.fill()
}

pub fn disc(pen: Pen, center: Vector, radius: F64, color: Str) {
  trace_circle(pen, center, radius)
  fill(pen, color)
}

pub fn circle(pen: Pen, center: Vector, radius: F64, color: Str, width: F64) {
  trace_circle(pen, center, radius)
  stroke(pen, color, width)
}

pub fn line(pen: Pen, points: [Vector], color: Str, width: F64) {
  trace_line(pen, points)
  stroke(pen, color, width)
}

// A disc whose color changes from its center outward. Each stop is a share of the radius.
pub fn shaded_disc(pen: Pen, center: Vector, radius: F64, stops: [(F64, Text)]) {
  shading = pen.create_radial_gradient(center.x, center.y, 0, center.x, center.y, radius)
  for (share, color) in stops { shading.add_color_stop(share, color) }

  trace_circle(pen, center, radius)
  pen.fill_style = shading
  pen.fill()
}

// `rgb` is three numbers, such as "255 200 90".
pub fn glow(pen: Pen, center: Vector, radius: F64, rgb: Str, strength: F64) {
  shaded_disc(pen, center, radius, [(0.0, "rgb({rgb} / {strength})"), (1.0, "rgb({rgb} / 0)")])
}

// Paints a figure that was drawn upright at the origin, moved, turned to a bearing and scaled.
pub fn placed(pen: Pen, at: Vector, bearing: F64, scale: F64, paint: fn()) {
  pen.save()
  pen.translate(at.x, at.y)
  pen.rotate(bearing.to_radians())
  pen.scale(scale, scale)
  paint()
  pen.restore()
}

// These two take a path as SVG writes it.
pub fn fill_path(pen: Pen, path: Str, color: Str) {
  pen.fill_style = color
  pen.fill(Path2D(path))
}

pub fn stroke_path(pen: Pen, path: Str, color: Str, width: F64) {
  pen.stroke_style = color
  pen.line_width = width
  pen.stroke(Path2D(path))
}
