// The plan's preview, which is drawn on the tray as if in chalk.
import browser
import ../rules/attempt { Attempt }
import ../rules/plan { Preview }
import ../rules/plane { Vector }
import ../rules/segment
import ./camera { Camera }
import ./ink { Pen }

const chalk = "240 255 235"

// Where the stem will lie tomorrow. The part that will have hardened by then is solid.
pub fn paint_one_day(pen: Pen, preview: Preview, seconds: F64) {
  joints = planned_joints(preview)
  hardened = preview.outcome().stem.hardened
  ink.line(pen, joints[preview.now().stem.hardened..=hardened], "rgb({chalk} / 0.6)", 2.4)
  paint_dotted(pen, joints[hardened..], seconds)
  paint_ring(pen, joints[joints.size - 1], 4.0)
}

// The stem is dotted, apart from the picked day's growth, and a ring marks the end of each day's.
pub fn paint_several_days(pen: Pen, preview: Preview, picked_index: Int, seconds: F64) {
  joints = planned_joints(preview)
  paint_dotted(pen, joints[preview.now().stem.hardened..], seconds)

  growth = joints[tip_of(preview.start_of(picked_index))..=tip_of(preview.end_of(picked_index))]
  ink.line(pen, growth, "rgb({chalk} / 0.25)", 12.0)
  ink.line(pen, growth, "rgb({chalk})", 4.0)
  paint_ring(pen, joints[tip_of(preview.now())], 3.5)
  for index in 0..preview.day_count() {
    paint_ring(pen, joints[tip_of(preview.end_of(index))], 3.5)
  }
}

fn planned_joints(preview: Preview) -> List<Vector> {
  preview.outcome().stem.joints().map(joint => joint.vector())
}

// Which joint is at the tip.
fn tip_of(plant: Attempt) -> Int { plant.stem.segments.size }

fn paint_dotted(pen: Pen, joints: [Vector], seconds: F64) {
  pen.save()
  pen.set_line_dash([1.0, 6.0])
  pen.line_dash_offset = -seconds * 8.0
  ink.line(pen, joints, "rgb({chalk} / 0.9)", 2.6)
  pen.restore()
}

fn paint_ring(pen: Pen, center: Vector, radius: F64) {
  ink.circle(pen, center, radius, "rgb({chalk} / 0.9)", 1.5)
}

// `first` and `last` are the indexes of the days that it's for.
data Label { text: Text, first: Int, last: Int }

// A day that adds no stem, at the rim, shares the label of the day before.
fn labels(preview: Preview) -> List<Label> {
  var found = List<Label>(), first = 0
  for last in 0..preview.day_count() {
    if not preview.needs(last) { break }
    has_next = last + 1 < preview.day_count() and preview.needs(last + 1)
    if has_next and tip_of(preview.end_of(last + 1)) == tip_of(preview.end_of(last)) { continue }

    (from, to) = (preview.end_of(first).days_used(), preview.end_of(last).days_used())
    found.push(Label { text: if from == to { "{from}" } else { "{from}–{to}" }, first, last })
    first = last + 1
  }

  found
}

// Each is beside the middle of its days' growth, on the outside of the bend.
pub fn paint_labels(pen: Pen, camera: Camera, preview: Preview, picked_index: Int) {
  joints = planned_joints(preview)
  size = max(14.0, 11.0 / camera.pixels_per_mm())
  for label in labels(preview) {
    middle = (tip_of(preview.start_of(label.first)) + tip_of(preview.end_of(label.last))) / 2
    part = preview.outcome().stem.segments[middle - 1]
    outward = F64(part.heading) / F64(segment.degree) + (if part.curl > 0 { -90.0 } else { 90.0 })
    place = joints[middle] + plane.toward(outward) * (size + 6.0)
    paint_label(pen, place, label.text, size, label.first <= picked_index <= label.last)
  }
}

fn paint_label(pen: Pen, place: Vector, label: Str, size: F64, is_picked: Bool) {
  (light, dark) = ("rgb({chalk})", "rgb(8 17 36 / 0.9)")
  pen.font = "600 {size}px sans-serif"
  pen.text_align = :center
  pen.text_baseline = :middle
  reach = Vector { x: max(pen.measure_text(label).width - size, 0.1) / 2.0 }
  ink.line(pen, [place - reach, place + reach], if is_picked { light } else { dark }, size * 1.6)
  pen.fill_style = if is_picked { dark } else { light }
  pen.fill_text(label, place.x, place.y + size * 0.06)
}
