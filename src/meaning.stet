// What a design means, in terms of what its designers declared. The claims about scenes, reports
// and exit codes are stated in these terms. Nothing here runs, or mentions the search.
import ./aliases { Palette, color_in, is_broken }
import ./color { Rgb, Rgba }
import ./components { Variant, may_sit_inside }
import ./tokens { Tokens }

// The color that a variant lays over whatever is behind it.
pub spec fn fill_of(variant: Variant, palette: Palette) -> Rgba? {
  paint = variant.background else return color.transparent
  color_in(palette, paint)
}

// Whether a theme has every color and threshold that a variant names.
pub spec fn is_supplied(variant: Variant, tokens: Tokens) -> Bool {
  if variant.background is some(paint) and is_broken(tokens.colors, paint) { return false }
  every _, label in variant.labels {
    not is_broken(tokens.colors, label.paint) and tokens.thresholds.has(label.threshold)
  }
}

// Whether a theme has no missing or circular alias, no missing threshold and no see-through root.
pub spec fn is_sound(variants: [Variant], tokens: Tokens) -> Bool {
  every _, paint in tokens.colors { not is_broken(tokens.colors, paint) }
    and every variant in variants { is_supplied(variant, tokens) }
    and every variant in variants {
      if variant.is_root {
        fill_of(variant, tokens.colors) is some(fill) and fill.alpha == 255
      }
    }
}

// The background inside a nesting, which lists positions in `variants` from the outermost in. It's
// none unless the nesting starts at a root, and each step of it was declared.
pub spec fn background_of(variants: [Variant], palette: Palette, path: [Size]) -> Rgb? {
  innermost = try variants.get(try path.last())
  fill = try fill_of(innermost, palette)
  if path.size == 1 {
    return if innermost.is_root { fill.rgb } else { none }
  }

  if not may_sit_inside(innermost, try variants.get(path[path.size - 2])) { return none }
  fill.over(try background_of(variants, palette, path[..path.size - 1]))
}

// This is a spec type so that its depth has no limit.
pub spec data Nesting { path: List<Size> }

// Whether some declared nesting gives the variant at a position this background.
pub spec fn can_have(variants: [Variant], palette: Palette, at: Int, background: Rgb) -> Bool {
  opaque

  any nesting: Nesting {
    nesting.path.last() == at and background_of(variants, palette, nesting.path) == background
  }
}
