// A canvas that's ready to paint on, and the few strokes that every picture is made of.
import browser
import math { tau }
import ../rules/vector { Vector }
import ./colors { ink }

// The width and height are in CSS pixels.
pub data Sheet { pen: CanvasRenderingContext2D, width: F64, height: F64 }

// Wipes the canvas, and gives it a pixel for each of the screen's.
pub fn Sheet.of(canvas: HTMLCanvasElement) -> Sheet? {
  (width, height) = (F64(canvas.client_width), F64(canvas.client_height))
  if width == 0.0 or height == 0.0 { return none }
  density = window.device_pixel_ratio
  canvas.width = (width * density).round().to_int_clamped(low: 1, high: 16_384)
  canvas.height = (height * density).round().to_int_clamped(low: 1, high: 16_384)
  pen = try canvas.get_context("2d")
  pen.scale(density, density)
  pen.line_cap = :round
  pen.line_join = :round
  Sheet { pen, width, height }
}

// Paints with the origin moved to `place` and turned by `angle`, and then puts the pen back.
pub fn Sheet.placed(self, place: Vector, angle: F64, paint: fn()) {
  @pen.save()
  @pen.translate(place.x, place.y)
  @pen.rotate(angle)
  paint()
  @pen.restore()
}

pub fn Sheet.oval(self, center: Vector, radius_x: F64, radius_y: F64, color: Str) {
  @pen.fill_style = color
  @pen.begin_path()
  @pen.ellipse(center.x, center.y, radius_x, radius_y, 0, 0, tau)
  @pen.fill()
}

pub fn Sheet.dot(self, center: Vector, radius: F64, color: Str) {
  @oval(center, radius, radius, color)
}

pub fn Sheet.line(self, points: [Vector], width: F64, color: Str) {
  @pen.stroke_style = color
  @pen.line_width = width
  @pen.begin_path()
  for point in points { @pen.line_to(point.x, point.y) }
  @pen.stroke()
}

pub fn Sheet.box(self, corner: Vector, size: Vector, color: Str) {
  @pen.fill_style = color
  @pen.fill_rect(corner.x, corner.y, size.x, size.y)
}

pub fn Sheet.polygon(self, corners: [Vector], color: Str) {
  @pen.fill_style = color
  @pen.begin_path()
  for corner in corners { @pen.line_to(corner.x, corner.y) }
  @pen.fill()
}

// Fills an outline that's written as an SVG path.
pub fn Sheet.shape(self, outline: Str, color: Str) {
  @pen.fill_style = color
  @pen.fill(Path2D(outline), :nonzero)
}

// The same, with a line of ink around it.
pub fn Sheet.outlined(self, outline: Str, width: F64, color: Str) {
  @pen.stroke_style = ink
  @pen.line_width = width
  @pen.stroke(Path2D(outline))
  @shape(outline, color)
}

pub fn at(x: F64, y: F64) -> Vector { Vector { x, y } }
