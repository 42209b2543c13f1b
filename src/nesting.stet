// Finds every background that the declared nesting can produce.
//
// A surface may sit inside itself, so there may be endless nestings. But channels are whole
// numbers, so there are only so many backgrounds, and a breadth-first search runs out of new ones.
part nesting_proof

import ./color { Rgb, Rgba }

// One component in one state. `children` are the positions of the surfaces that may sit inside it.
pub data Surface { fill: Rgba, is_root: Bool, children: List<Size> }
  where not is_root or fill.alpha == 255

// A surface, and one color that it can turn out to have once it's blended with all that's behind
// it.
pub data Spot { surface: Size, background: Rgb }

// What a nesting means. `nesting` lists surfaces from the outermost in. The result is the innermost
// one with its background, or none if the design doesn't allow that nesting.
pub spec fn spot_of(surfaces: [Surface], nesting: [Size]) -> Spot? {
  innermost = try nesting.last()
  surface = try surfaces.get(innermost)
  if nesting.size == 1 {
    if not surface.is_root { return none }
    return Spot { surface: innermost, background: surface.fill.rgb }
  }

  outer = try spot_of(surfaces, nesting[..nesting.size - 1])
  if not (try surfaces.get(outer.surface)).children.has(innermost) { return none }
  Spot { surface: innermost, background: surface.fill.over(outer.background) }
}

fn root_spot(surfaces: [Surface], root: Size) -> Spot {
  Spot { surface: root, background: surfaces[root].fill.rgb }
}

fn inner_spot(surfaces: [Surface], outer: Spot, child: Size) -> Spot {
  Spot { surface: child, background: surfaces[child].fill.over(outer.background) }
}

// Each spot that was found, with the position of the spot that it was first found inside.
type Found = Map<Spot, Size?>

// `by_surface` lists the backgrounds of each surface, those with the shortest nestings first.
pub type Backgrounds {
  pub readonly surfaces: List<Surface>,
  pub readonly found: Found,
  by_surface: List<List<Rgb>>,
}
  claim is_grouping(@by_surface, @found.keys(), @surfaces.size)
  claim every at in 0..@found.size { is_derived(@surfaces, @found, at) }
  claim has_roots(@surfaces, @found, @surfaces.size)
  claim every at in 0..@found.size { has_all_inside(@surfaces, @found, @found.key_at(at)) }

pub fn Backgrounds.new(take surfaces: List<Surface>) -> Backgrounds {
  require surfaces.all(surface => surface.children.all(child => child < surfaces.size))
  claim result.surfaces == old surfaces

  var found = Found()
  for root, surface in surfaces {
    invariant has_roots(surfaces, found, root)

    if surface.is_root { note(edit found, root_spot(surfaces, root), none) }
  }

  // The map keeps its order, so its entries from `next` on are the search's queue.
  var next = 0
  while next < found.size {
    // Each spot is real, and those that have left the queue lead to none that is missing.
    invariant every at in 0..found.size { is_derived(surfaces, found, at) }
    invariant every at in 0..next { has_all_inside(surfaces, found, found.key_at(at)) }

    note_all_inside(surfaces, edit found, next)
    next += 1
  }

  Backgrounds { by_surface: group_by_surface(found.keys(), surfaces.size), surfaces, found }
}

fn group_by_surface(spots: [Spot], surface_count: Size) -> List<List<Rgb>> {
  proved require every spot in spots { spot.surface < surface_count }
  claim is_grouping(result, spots, surface_count)

  var groups = List.filled(surface_count, List<Rgb>())
  for spot in spots { groups[spot.surface].push(spot.background) }

  groups
}

fn note(edit found: Found, spot: Spot, parent: Size?) {
  claim extends(found, old found) and found.has(spot)
  claim every at in (old found).size..found.size {
    found.key_at(at) == spot and found.value_at(at) == parent
  }

  if not found.has(spot) { found[spot] = parent }
}

fn note_all_inside(surfaces: [Surface], edit found: Found, parent: Size) {
  proved require children_exist(surfaces) and parent < found.size
  proved require every at in 0..found.size { is_derived(surfaces, found, at) }
  claim extends(found, old found) and has_all_inside(surfaces, found, found.key_at(parent))
  claim every at in 0..found.size { is_derived(surfaces, found, at) }

  outer = found.key_at(parent)
  children = surfaces[outer.surface].children
  for done, child in children {
    invariant every each in children[..done] { found.has(inner_spot(surfaces, outer, each)) }

    note(edit found, inner_spot(surfaces, outer, child), parent)
  }
}

// No background is missed: whatever a declared nesting of any depth produces was found.
pub proof fn nothing_is_missed(backgrounds: Backgrounds, nesting: [Size]) {
  claim if spot_of(backgrounds.surfaces, nesting) is some(spot) { backgrounds.found.has(spot) }

  if nesting.size > 1 { nothing_is_missed(backgrounds, nesting[..nesting.size - 1]) }
}

// Each outer part of a declared nesting is one too, with its last surface laid over the rest.
pub proof fn each_step_blends(surfaces: [Surface], nesting: [Size], depth: Int) {
  require spot_of(surfaces, nesting) is not none and 0 <= depth < nesting.size
  claim surfaces.get(nesting[depth]) is some(surface)
    and spot_of(surfaces, nesting[..depth + 1]) is some(spot)
    and if depth == 0 {
      spot.background == surface.fill.rgb
    } else {
      spot_of(surfaces, nesting[..depth]) is some(outer)
        and spot.background == surface.fill.over(outer.background)
    }

  if depth < nesting.size - 1 {
    each_step_blends(surfaces, nesting[..nesting.size - 1], depth)
  }
}

// No background is invented: this nesting produces any spot that was found.
pub spec fn witness(backgrounds: Backgrounds, spot: Spot) -> [Size] {
  claim if backgrounds.found.has(spot) { spot_of(backgrounds.surfaces, result) == spot }

  at = backgrounds.found.position(spot) else return []
  proof traced_is_real(backgrounds, at)
  traced(backgrounds.found, at)
}

// Returns every background that a surface can have.
pub fn Backgrounds.of(self, surface: Size) -> [Rgb] {
  require surface < @surfaces.size
  claim every background: Rgb {
    result.has(background) == @found.has(Spot { surface, background })
  }

  @by_surface[surface]
}

// Returns one of the shortest nestings that produce a spot.
pub fn Backgrounds.nesting_of(self, spot: Spot) -> List<Size> {
  require @found.has(spot)

  // No background is invented: each one that was found has a declared nesting that produces it.
  claim spot_of(@surfaces, result) == spot
  claim terminates

  var at = @found.position(spot) else panic("the spot was found")
  var inner_first = List<Size>()
  spec whole = traced(@found, at)
  proof traced_is_real(self, at)
  while @found.value_at(at) is some(parent) {
    decreases at
    invariant 0 <= at < @found.size and traced(@found, at) + inner_first.reversed() == whole

    inner_first.push(@found.key_at(at).surface)
    at = parent
  }

  inner_first.push(@found.key_at(at).surface)
  inner_first.reversed()
}
