import ../rules/samples { lamp_days, logbook_after }

// In First light, after some days at these bearings, with more planned.
fn labels_for(grown: [Int], planned: [Int]) -> List<Text> {
  plant = logbook_after(:first_light, lamp_days(grown)).diary.replay()
  labels(plan.preview(plant, lamp_days(planned))).map(label => label.text)
}

test "the days that add no stem at the rim share the label of the day before" {
  expect labels_for(List.filled(5, 0), List.filled(6, 0)) == ["6", "7", "8–11"]
}

test "a day after the plant would finish has no label" {
  expect labels_for([0, 0, 0, 60], [120, 180, 240, 300, 300, 300]) == ["5", "6", "7", "8"]
}
