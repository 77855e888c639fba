import ./code { Kind }
import ./fixtures { house, site_with, wing }
import ./plans { Status }
import ./units { ft }

// The house runs from 6 to 36 feet across the lot, and from 22 to 62 feet back.
fn shed_at(left: Int, front: Int) -> Structure {
  Structure { ..wing, handle: "shed", kind: :accessory, left, front, width: ft(5), depth: ft(5) }
}

fn is_attached(structures: List<Structure>) -> Bool {
  not all(site_with(structures).plans).is_empty()
}

test "a wall or a corner attaches, and a hundredth of a foot between them doesn't" {
  (left, is_near_across) =
    each((ft(0.99), false), (ft(1), true), (ft(20), true), (ft(36), true), (ft(36.01), false))
  (front, is_near_back) =
    each((ft(16.99), false), (ft(17), true), (ft(30), true), (ft(62), true), (ft(62.01), false))
  expect is_attached([house, shed_at(left, front)]) == (is_near_across and is_near_back)
}

test "only an Accessory and a Principal structure that will both stand are attached" {
  one = Structure { ..house, kind: each(Kind.all), status: each(Status.all) }
  other = Structure { ..wing, kind: each(Kind.all), status: each(Status.all) }
  kinds = [one, other].filter(it => it.status != :removed).map(it => it.kind)
  expect is_attached([one, other]) == (kinds.has(:principal) and kinds.has(:accessory))
}

test "each attached structure is listed once, with all that it touches" {
  (between, beside) = (shed_at(ft(30), ft(62)), shed_at(ft(36), ft(30)))
  expect all(site_with([between, house, wing, beside]).plans) == [
    Attachment { accessory: between, principals: [house, wing] },
    Attachment { accessory: beside, principals: [house] },
  ]
}
