// Why searching a scene's surfaces finds just the backgrounds that the design means.
part of scene

spec fn are_surfaces_of(surfaces: [Surface], variants: [Variant], palette: Palette) -> Bool {
  surfaces.size == variants.size and every outer, surface in surfaces {
    fill_of(variants[outer], palette) == surface.fill
      and surface.is_root == variants[outer].is_root
      and every inner in 0..variants.size {
        surface.children.has(inner) == may_sit_inside(variants[inner], variants[outer])
      }
  }
}

proof fn paths_agree(surfaces: [Surface], variants: [Variant], palette: Palette, path: [Size]) {
  require are_surfaces_of(surfaces, variants, palette)
  claim match spot_of(surfaces, path) {
    some(spot) =>
      path.last() == spot.surface and background_of(variants, palette, path) == spot.background
    none => background_of(variants, palette, path) is none
  }

  if path.size > 1 {
    paths_agree(surfaces, variants, palette, path[..path.size - 1])
  }
}

proof fn found_is_declared(
  backgrounds: Backgrounds,
  variants: [Variant],
  palette: Palette,
  spot: Spot,
) {
  require are_surfaces_of(backgrounds.surfaces, variants, palette)
  claim backgrounds.found.has(spot) == can_have(variants, palette, spot.surface, spot.background)

  if backgrounds.found.has(spot) {
    shown = Nesting { path: nesting.witness(backgrounds, spot) }
    paths_agree(backgrounds.surfaces, variants, palette, shown.path)
  } else {
    prove every tried: Nesting {
      tried.path.last() != spot.surface
        or background_of(variants, palette, tried.path) != spot.background
    } by {
      // A declared nesting is one of the surfaces too, and the search misses none of those.
      paths_agree(backgrounds.surfaces, variants, palette, tried.path)
      nesting.nothing_is_missed(backgrounds, tried.path)
    }
  }
}
