// The few shapes that every picture is made of.
import browser
import math { tau }
import random { Rng }
import ../rules/geometry { Point }

pub type Pen = CanvasRenderingContext2D

pub const serif = `"Iowan Old Style", "Palatino Linotype", Palatino, Georgia, serif`

// Wipes the canvas, and gives a pen for which the canvas is `width` units across.
pub fn start(canvas: HTMLCanvasElement, width: F64) -> Pen? {
  pen = try canvas.get_context("2d")
  scale = F64(canvas.width) / width
  pen.reset_transform()
  pen.clear_rect(0, 0, canvas.width, canvas.height)
  pen.scale(scale, scale)
  pen.line_cap = :round
  pen.line_join = :round
  pen.text_align = :center
  pen.text_baseline = :middle
  pen
}

pub fn dot(pen: Pen, at: Point, radius: F64) { oval(pen, at, radius, radius) }

pub fn oval(pen: Pen, at: Point, across: F64, down: F64) {
  pen.begin_path()
  pen.ellipse(at.x, at.y, across, down, 0, 0, tau)
  pen.fill()
}

pub fn line(pen: Pen, from: Point, to: Point, width: F64) {
  pen.line_width = width
  pen.begin_path()
  pen.move_to(from.x, from.y)
  pen.line_to(to.x, to.y)
  pen.stroke()
}

pub fn between(edit rng: Rng, low: F64, high: F64) -> F64 { low + (high - low) * rng.float() }

// A point anywhere within `radius` of another.
pub fn near(edit rng: Rng, center: Point, radius: F64) -> Point {
  center.moved(rng.float() * tau, rng.float().sqrt() * radius)
}
