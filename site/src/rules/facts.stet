// The facts of a case: the code, and each set of plans that the applicant has filed. They hold none
// of the planner's words, so no revision can touch those.
import json { Json }
import ./code { District }
import ./envelope { Site }
import ./figures
import ./plans { Plans, Structure }
import ./units { ft, hundredth }

pub data PlanSet is Json { note: Text, plans: Plans }

// `zoned` and `in_force` are the positions of the district and the plans that the report is about.
pub data Facts is Json {
  districts: List<District>,
  zoned: Size,
  plan_sets: List<PlanSet>,
  in_force: Size,
} where zoned < districts.size and in_force < plan_sets.size

// Sets of plans are lettered from A to Z, and then AA, BB and so on.
pub fn letter(position: Int) -> Text { "{Char(u8(65 + position % 26))}".repeat(position / 26 + 1) }

pub fn Facts.site(self) -> Site {
  Site { plans: @plan_sets[@in_force].plans, district: @districts[@zoned] }
}

pub fn Facts.plans(self) -> edit Plans { @plan_sets[@in_force].plans }

// A new set starts as a copy of the one in force, and takes its place.
pub fn Facts.add_plan_set(edit self) {
  @plan_sets.push(PlanSet { note: "", plans: @site().plans })
  @in_force = @plan_sets.size - 1
}

// Only the latest set can be withdrawn, so the others keep their letters.
pub fn Facts.withdraw_latest(edit self) {
  if @plan_sets.size == 1 { return }
  @in_force = min(@in_force, @plan_sets.size - 2)
  _ = @plan_sets.pop()
}

// The structure starts as a 10 foot cube in the middle of the lot, to a hundredth of a foot.
pub fn Facts.add_structure(edit self, name: Str) {
  handle = @unused_handle(name)
  edit current = @plans()
  current.structures.push(Structure {
    handle,
    name,
    status: :added,
    left: centered(current.lot.width),
    front: centered(current.lot.depth),
    width: ft(10),
    depth: ft(10),
    height: ft(10),
  })
}

fn centered(across: Int) -> Int { max(0, across / 2 / hundredth * hundredth - ft(5)) }

fn Facts.unused_handle(self, name: Str) -> Text {
  var spaced = ""
  for c in name.lower_ascii().chars {
    spaced.push_char(if c is 'a'..='z' | '0'..='9' { c } else { ' ' })
  }

  stem: Text = if spaced.is_blank() { "structure" } else { spaced.words().list().join("_") }

  var handle = stem, count = 1
  while figures.is_reserved(handle) or @plans().structures.any(it => it.handle == handle) {
    count += 1
    handle = "{stem}_{count}"
  }

  handle
}

pub fn Facts.add_district(edit self) {
  @districts.push(District { ..@districts[@zoned], name: "District {@districts.size + 1}" })
}

// The lot's own district can't be removed.
pub fn Facts.remove_district(edit self, position: Size) {
  claim @site() == old @site()

  if position == @zoned or position >= @districts.size { return }
  if position < @zoned { @zoned -= 1 }
  _ = @districts.remove(position)
}
