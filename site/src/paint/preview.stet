// The stem that a plan of several days would grow.
import browser
import ../rules/attempt { Attempt }
import ../rules/plane { Vector }
import ../rules/segment
import ./camera { Camera }
import ./ink { Pen }

const chalk = "240 255 235"

// `stages` has the plant as it is now and after each planned day. `picked` counts those days
// from 0.
pub data Preview { stages: List<Attempt>, picked: Int }

pub fn Preview.has_several_days(self) -> Bool { @stages.size > 2 }
pub fn Preview.outcome(self) -> read Attempt { @stages[@stages.size - 1] }
pub fn Preview.picked_start(self) -> read Attempt { @stages[@picked] }
pub fn Preview.picked_end(self) -> read Attempt { @stages[@picked + 1] }

// The joint that's at the tip after this many of the days.
fn Preview.tip_after(self, days: Int) -> Int { @stages[days].stem.segments.size }

fn Preview.joints(self) -> List<Vector> { @outcome().stem.joints().map(joint => joint.vector()) }

// It's dotted, apart from the picked day's growth, and a ring marks the end of each day's.
pub fn paint_stem(pen: Pen, preview: Preview, seconds: F64) {
  joints = preview.joints()
  pen.save()
  pen.set_line_dash([1.0, 6.0])
  pen.line_dash_offset = -seconds * 8.0
  ink.line(pen, joints[preview.stages[0].stem.hardened..], "rgb({chalk} / 0.9)", 2.6)
  pen.restore()

  growth = joints[preview.tip_after(preview.picked)..=preview.tip_after(preview.picked + 1)]
  ink.line(pen, growth, "rgb({chalk} / 0.25)", 12.0)
  ink.line(pen, growth, "rgb({chalk})", 4.0)
  for days in 0..preview.stages.size {
    ink.circle(pen, joints[preview.tip_after(days)], 3.5, "rgb({chalk} / 0.9)", 1.5)
  }
}

// Each number is beside the middle of its day's growth, on the outside of the bend. A day that adds
// no stem, at the rim, shares the label of the day before.
pub fn paint_numbers(pen: Pen, camera: Camera, preview: Preview) {
  joints = preview.joints()
  size = max(14.0, 11.0 / camera.pixels_per_mm())
  needed = preview.stages[..preview.stages.size - 1].count(stage => stage.status() == :growing)
  var first = 0
  for last in 0..needed {
    if last + 1 < needed and preview.tip_after(last + 2) == preview.tip_after(last + 1) { continue }

    (from, to) = (preview.stages[first + 1].days_used(), preview.stages[last + 1].days_used())
    middle = (preview.tip_after(first) + preview.tip_after(last + 1)) / 2
    part = preview.outcome().stem.segments[middle - 1]
    outward = F64(part.heading) / F64(segment.degree) + (if part.curl > 0 { -90.0 } else { 90.0 })
    place = joints[middle] + plane.toward(outward) * (size + 6.0)
    label = if from == to { "{from}" } else { "{from}–{to}" }
    paint_label(pen, place, label, size, first <= preview.picked <= last)
    first = last + 1
  }
}

fn paint_label(pen: Pen, place: Vector, label: Str, size: F64, is_picked: Bool) {
  (light, dark) = ("rgb({chalk})", "rgb(8 17 36 / 0.9)")
  pen.font = "600 {size}px sans-serif"
  pen.text_align = :center
  pen.text_baseline = :middle
  reach = Vector { x: max(pen.measure_text(label).width - size, 0.1) / 2.0 }
  ink.line(pen, [place - reach, place + reach], if is_picked { light } else { dark }, size * 1.6)
  pen.fill_style = if is_picked { dark } else { light }
  pen.fill_text(label, place.x, place.y + size * 0.06)
}
