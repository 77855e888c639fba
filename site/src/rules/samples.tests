import ./figures
import ./readiness

fn variances_by_set(report: Report) -> List<Text?> {
  List.filled_by(report.facts.plan_sets.size, in_force => {
    figures.of(Facts { ..report.facts, in_force }.site()).get("report.variances")?.value.text
  })
}

test "each sample's plans tell the story that they're meant to" {
  expect variances_by_set(quince_lane()) == [
    "the rear setback and lot coverage standards",
    "the rear setback standard",
    "the height standard",
  ]
  expect variances_by_set(tannery_row()) == ["the height and lot coverage standards"]
  expect variances_by_set(orchard_road())
    == ["no standard", "the accessory right side setback and accessory rear setback standards"]
}

expect all().all(report => readiness.flagged(report.facts.site(), report.writing).is_empty())
