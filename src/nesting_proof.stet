// The facts that the search for backgrounds keeps true as it goes.
part of nesting

spec fn children_exist(surfaces: [Surface]) -> Bool {
  every surface in surfaces {
    every child in surface.children { child < surfaces.size }
  }
}

// Whether the spot at a position is a root's, or sits directly inside one that was found earlier.
spec fn is_derived(surfaces: [Surface], found: Found, at: Int) -> Bool {
  if not 0 <= at < found.size { return false }
  spot = found.key_at(at)
  if spot.surface >= surfaces.size { return false }
  parent = found.value_at(at)
    else return surfaces[spot.surface].is_root and spot == root_spot(surfaces, spot.surface)

  parent < at
    and found.key_at(parent).surface < surfaces.size
    and surfaces[found.key_at(parent).surface].children.has(spot.surface)
    and spot == inner_spot(surfaces, found.key_at(parent), spot.surface)
}

spec fn has_roots(surfaces: [Surface], found: Found, count: Int) -> Bool {
  every root in 0..min(count, surfaces.size) {
    if surfaces[root].is_root { found.has(root_spot(surfaces, root)) }
  }
}

spec fn has_all_inside(surfaces: [Surface], found: Found, outer: Spot) -> Bool {
  outer.surface < surfaces.size and every child in surfaces[outer.surface].children {
    child < surfaces.size and found.has(inner_spot(surfaces, outer, child))
  }
}

// Whether `after` has all that `before` had, in the same positions.
spec fn extends(after: Found, before: Found) -> Bool {
  before.size <= after.size
    and every at in 0..before.size {
      after.key_at(at) == before.key_at(at) and after.value_at(at) == before.value_at(at)
    }
    and every spot: Spot {
      if before.has(spot) { after.has(spot) }
    }
}

// The surfaces that lead from a root to the spot at a position.
spec fn traced(found: Found, at: Int) -> [Size] {
  decreases max(at, 0)

  if not 0 <= at < found.size { return [] }
  if found.value_at(at) is some(parent) and parent < at {
    return traced(found, parent) + [found.key_at(at).surface]
  }

  [found.key_at(at).surface]
}

proof fn traced_is_real(backgrounds: Backgrounds, at: Int) {
  require 0 <= at < backgrounds.found.size
  claim spot_of(backgrounds.surfaces, traced(backgrounds.found, at)) == backgrounds.found.key_at(at)

  decreases at

  if backgrounds.found.value_at(at) is some(parent) { traced_is_real(backgrounds, parent) }
}

spec fn is_grouping(groups: [List<Rgb>], spots: [Spot], surface_count: Size) -> Bool {
  groups.size == surface_count and every surface in 0..surface_count {
    every background: Rgb {
      groups[surface].has(background) == spots.has(Spot { surface, background })
    }
  }
}
