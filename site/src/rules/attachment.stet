// A garage that's joined to the house is part of the house, and has no claim to Accessory's limits.
import ./plans { Plans, Structure }

// `principals` are those that the Accessory structure will touch or overlap.
pub data Attachment { accessory: Structure, principals: List<Structure> }

// The point is within the footprint or on its edge.
spec fn reaches(it: Structure, x: Int, y: Int) -> Bool {
  it.left <= x <= it.left + it.width and it.front <= y <= it.front + it.depth
}

spec fn share_a_point(a: Structure, b: Structure) -> Bool {
  any x: Int {
    any y: Int { reaches(a, x, y) and reaches(b, x, y) }
  }
}

fn touch(a: Structure, b: Structure) -> Bool {
  claim result == share_a_point(a, b)

  common = a.footprint().overlap(b.footprint())
  prove if common.left <= common.right and common.front <= common.rear {
    reaches(a, common.left, common.front) and reaches(b, common.left, common.front)
  }

  common.left <= common.right and common.front <= common.rear
}

spec fn will_be_attached(accessory: Structure, principal: Structure) -> Bool {
  (accessory.kind == :accessory and accessory.status != :removed)
    and (principal.kind == :principal and principal.status != :removed)
    and share_a_point(accessory, principal)
}

pub spec fn are_detached(plans: Plans) -> Bool {
  every a in plans.structures {
    every b in plans.structures { not will_be_attached(a, b) }
  }
}

// Returns the Principal structures that this one will be attached to, if it's Accessory.
fn principals_of(plans: Plans, accessory: Structure) -> List<Structure> {
  claim every it: Structure {
    result.has(it) == (plans.structures.has(it) and will_be_attached(accessory, it))
  }

  if accessory.kind != :accessory or accessory.status == :removed { return [] }
  plans.standing_once_built().filter(it => it.kind == :principal and touch(accessory, it))
}

pub fn all(plans: Plans) -> List<Attachment> {
  claim result.is_empty() == are_detached(plans)
  claim every it in result {
    plans.structures.has(it.accessory)
      and it.principals == principals_of(plans, it.accessory)
      and not it.principals.is_empty()
  }

  plans.structures
    .map(accessory => Attachment { accessory, principals: principals_of(plans, accessory) })
    .filter(it => not it.principals.is_empty())
}
