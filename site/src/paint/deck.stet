// The tray and its fittings, with the light and the pull that fall across it.
import browser
import ../rules/mission { Gear }
import ../rules/plane { Vector }
import ../rules/tray { Bag, Conditions, Settings }
import ./ink { Pen }

pub const lamplight = "255 205 110"
pub const pull_blue = "120 200 255"

const hub = Vector {}
const floor_radius = tray.radius + 10.0

pub fn paint_floor(pen: Pen, conditions: Conditions, seconds: F64) {
  ink.shaded_disc(pen, hub, floor_radius, [
    (0.0, "rgb(14 30 54 / 0.97)"),
    (1.0, "rgb(8 17 36 / 0.95)"),
  ])
  for ring in 1..=3 {
    ink.circle(pen, hub, F64(ring) * 100.0, "rgb(150 210 220 / 0.09)", 1.0)
  }

  for spoke in 0..12 {
    direction = plane.toward(F64(spoke) * 30.0)
    ink.line(pen, [direction * 12.0, direction * tray.radius], "rgb(150 210 220 / 0.05)", 1.0)
  }

  ink.circle(pen, hub, 7.0, "rgb(150 210 220 / 0.35)", 1.5)
  paint_light(pen, conditions)
  paint_pull(pen, conditions, seconds)
  for bag in conditions.bags { paint_bag(pen, bag) }
}

fn paint_light(pen: Pen, conditions: Conditions) {
  lamp = conditions.settings.lamp_position()
  unshaded = Conditions { settings: conditions.settings }
  span = 2.0 * tray.rail_radius
  stops = List.filled_by(9, i => {
    share = F64(i) / 8.0
    strength = unshaded.light_at(lamp.blend(-lamp, max(share, 0.01))).length()
    (share, "rgb(255 178 84 / {0.46 * strength * strength})")
  })

  pen.save()
  ink.trace_circle(pen, hub, floor_radius)
  pen.clip()
  for bag in conditions.bags { clip_out_shadow(pen, bag, lamp) }

  ink.shaded_disc(pen, lamp, span, stops)
  pen.restore()
}

// The shadow lies between the two rays from the lamp that just touch the bag.
fn clip_out_shadow(pen: Pen, bag: Bag, lamp: Vector) {
  to_bag = bag.center - lamp
  spread = (bag.radius / to_bag.length()).asin()
  near = to_bag.length() * spread.cos()
  left = plane.toward(to_bag.bearing() - spread.to_degrees())
  right = plane.toward(to_bag.bearing() + spread.to_degrees())
  ink.trace_line(
    pen,
    [left * near, left * 2000.0, right * 2000.0, right * near].map(ray => lamp + ray),
  )
  pen.rect(-400, -400, 800, 800)
  pen.clip(:evenodd)
}

// Streaks slide outward, and each is as long as the pull where it is.
fn paint_pull(pen: Pen, conditions: Conditions, seconds: F64) {
  if conditions.settings.spin == 0 { return }

  for spoke in 0..36 {
    for ring in 0..4 {
      share = ((F64(ring) + F64(spoke % 2) / 2.0) / 4.0 + seconds * 0.05).floor_mod(1.0)
      place = plane.toward(F64(spoke) * 10.0 + 5.0) * (share * 285.0)
      pull = conditions.pull_at(place)
      opacity = min(0.5 * pull.length().sqrt(), (1.0 - share) * 6.0)
      ink.line(pen, [place, place + pull * 18.0], "rgb({pull_blue} / {opacity})", 1.4)
    }
  }
}

fn paint_bag(pen: Pen, bag: Bag) {
  ink.shaded_disc(pen, bag.center, bag.radius, [(0.5, "#6d7684"), (1.0, "#414a59")])
  ink.placed(pen, bag.center, bag.center.bearing() + 20.0, bag.radius / 50.0, () => {
    ink.stroke_path(pen, "M-20-44Q-27 0-20 44M20-44Q27 0 20 44", "#2b4a7c", 7.0)
    ink.stroke_path(pen, "M-47-8Q0-16 47-8", "#343c49", 1.6)
    ink.fill_path(pen, "M-12 4h24v15h-24z", "#c9ced6")
    ink.stroke_path(pen, "M-8 9h16M-8 14h10", "#59616e", 1.4)
  })
}

pub fn paint_rim(pen: Pen, gear: Gear) {
  ink.circle(pen, hub, tray.rail_radius, "#202b3d", 34.0)
  ink.circle(pen, hub, floor_radius, "#6d819c", 2.0)
  ink.circle(pen, hub, tray.rail_radius + 17.0, "#4a5b74", 2.0)
  ink.circle(pen, hub, tray.rail_radius, "#0b111c", 7.0)
  for bearing in 0..360 by 5 {
    direction = plane.toward(F64(bearing))
    if gear.reaches(bearing) {
      ink.disc(
        pen,
        direction * tray.rail_radius,
        if bearing % 30 == 0 { 2.4 } else { 1.2 },
        "rgb({lamplight} / 0.8)",
      )
    } else {
      ink.placed(pen, direction * tray.rail_radius, F64(bearing), 1.0, () => {
        ink.stroke_path(pen, "M-5 8L5-8", "#7d4348", 4.0)
      })
    }
  }
}

pub fn paint_lamp(pen: Pen, settings: Settings) {
  brightness = F64(settings.brightness) / 100.0
  ink.glow(pen, settings.lamp_position() * 0.96, 75.0, lamplight, 0.75 * brightness)
  ink.placed(pen, settings.lamp_position(), F64(settings.lamp), 1.0, () => {
    ink.disc(pen, Vector { y: 9.0 }, 12.0, "#55504a")
    ink.disc(pen, Vector { y: 9.0 }, 12.0, "rgb(255 250 225 / {brightness.sqrt()})")
    ink.fill_path(pen, "M-25 10Q-22-13-8-17V-25H8V-17Q22-13 25 10Z", "#e9edf3")
    ink.stroke_path(pen, "M-25 10H25", "#f2a33c", 4.0)
    ink.stroke_path(pen, "M-7-8V1M0-9V1M7-8V1", "#8b97a9", 2.0)
  })
}
