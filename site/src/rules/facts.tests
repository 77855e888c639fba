import ./fixtures { facts_with, house }

expect [0, 1, 25, 26].map(letter) == ["A", "B", "Z", "AA"]

test "revising a new set of plans leaves the earlier one as it was" {
  var facts = facts_with([house])
  facts.add_plan_set()
  facts.plans().lot.width = ft(70)
  expect facts.site().plans.lot.width == ft(70)
  facts.withdraw_latest()
  facts.withdraw_latest()
  expect facts == facts_with([house])
}

test "every structure gets a handle of its own" {
  var facts = facts_with([house])
  for name in ["House", "Rear", " Tool-shed #2", "車庫"] { facts.add_structure(name) }
  expect facts.plans().structures.map(it => it.handle)
    == ["house", "house_2", "rear_2", "tool_shed_2", "structure"]
}

test "the lot stays in its district when another is removed" {
  var facts = facts_with([house])
  facts.add_district()
  facts.zoned = 1
  facts.remove_district(1)
  facts.remove_district(0)
  expect facts.districts.map(it => it.name) == ["District 2"] and facts.zoned == 0
}
