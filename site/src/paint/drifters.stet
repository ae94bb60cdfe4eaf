// The tools: adrift, on their way out of a loop, and in the astronaut's keeping.
import browser
import ../rules/attempt { Catch }
import ../rules/plane { Vector }
import ../rules/tool { Kind, Tool }
import ./artwork
import ./ink { Pen }

const gold = "255 216 102"

// The track that the handle follows, with a mark for each of the next few days.
pub fn paint_track(pen: Pen, tool: Tool, days: F64) {
  track = List.filled_by(49, i => tool.position(tool.lap_days * F64(i) / 48.0))
  ink.line(pen, track, "rgb(255 255 255 / 0.25)", 1.0)
  for ahead in 2..=5 {
    ink.disc(
      pen,
      tool.position(days.floor() + F64(ahead)),
      1.8,
      "rgb(255 255 255 / {0.7 - 0.1 * F64(ahead)})",
    )
  }
}

// The tool tumbles for show, but only ever about its handle.
pub fn paint_adrift(pen: Pen, tool: Tool, days: F64, seconds: F64) {
  (place, radius) = (tool.position(days), F64(tool.kind.handle_radius))
  ink.glow(pen, place, radius + 17.0 + 3.0 * (seconds * 2.2).sin(), "255 255 255", 0.3)
  paint_tool(pen, tool.kind, place, tumble(tool, days, seconds), 1.0)
}

// These two show where a tool will be on a later day.
pub fn paint_dashed_handle(pen: Pen, tool: Tool, days: F64) {
  pen.save()
  pen.set_line_dash([2.0, 4.0])
  ink.circle(pen, tool.position(days), F64(tool.kind.handle_radius), "rgb(255 255 255 / 0.7)", 1.2)
  pen.restore()
}

pub fn paint_faintly(pen: Pen, tool: Tool, days: F64, seconds: F64) {
  pen.save()
  pen.global_alpha = 0.3
  paint_tool(pen, tool.kind, tool.position(days), tumble(tool, days, seconds), 1.0)
  pen.restore()
}

// A gold ring goes round the place where the handle would be caught.
pub fn paint_coming_catch(pen: Pen, tool: Tool, coming: Catch) {
  place = tool.position(attempt.days_in(coming.step))
  ink.circle(pen, place, F64(tool.kind.handle_radius) + 3.0, "rgb({gold})", 3.0)
}

pub fn paint_loop(pen: Pen, caught: Catch, strength: F64) {
  ink.trace_line(pen, caught.ring().map(joint => joint.vector()))
  pen.fill_style = "rgb(255 190 40 / {strength})"
  pen.fill(:evenodd)
  pen.close_path()
  ink.stroke(pen, "rgb({gold} / {strength})", 14.0)
}

// `haul` goes from 0 to 1. The tool rests in its loop for the first half, and then floats home.
pub fn paint_retrieved(pen: Pen, tool: Tool, caught: Catch, home: Vector, haul: F64, seconds: F64) {
  days = attempt.days_in(caught.step)
  found_at = tool.position(days)
  ink.circle(pen, found_at, F64(tool.kind.handle_radius), "rgb({gold} / 0.55)", 1.5)
  paint_sparks(pen, found_at, min(haul * 2.0, 1.0))

  flown = max(haul * 2.0 - 1.0, 0.0)
  eased = flown * flown * (3.0 - 2.0 * flown)
  bearing = tumble(tool, days, seconds) + eased * 360.0
  paint_tool(pen, tool.kind, found_at.blend(home, eased), bearing, 1.0 - 0.55 * eased)
}

fn paint_sparks(pen: Pen, center: Vector, age: F64) {
  for i in 0..14 {
    direction = plane.toward(F64(i) * 360.0 / 14.0) * (1.0 + 0.3 * F64(i % 2))
    spark = [
      center + direction * (20.0 + 60.0 * age),
      center + direction * (20.0 + 60.0 * age.sqrt()),
    ]
    ink.line(pen, spark, "rgb({gold} / {1.0 - age})", 2.0)
  }
}

fn tumble(tool: Tool, days: F64, seconds: F64) -> F64 {
  tool.center.x * 0.3 - 25.0 + days * 5.0 + 7.0 * (seconds * 0.6 + tool.lap_days).sin()
}

fn paint_tool(pen: Pen, kind: Kind, place: Vector, bearing: F64, scale: F64) {
  ink.placed(pen, place, bearing, scale, () => {
    for layer in artwork.layers(kind) {
      if layer.width > 0.0 {
        ink.stroke_path(pen, layer.path, layer.color, layer.width)
      } else {
        ink.fill_path(pen, layer.path, layer.color)
      }
    }
  })
}
