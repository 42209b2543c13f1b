// What a design means, in terms of what its designers declared. The claims about scenes, reports
// and exit codes are stated in these terms. Nothing here runs, or mentions the search.
import ./aliases { Palette, color_in, is_broken }
import ./color { Rgba }
import ./components { Variant }
import ./tokens { Tokens }

// The color that a variant lays over whatever is behind it.
pub spec fn fill_of(variant: Variant, palette: Palette) -> Rgba? {
  paint = variant.background else return color.transparent
  color_in(palette, paint)
}

// Whether a theme has every color and threshold that a variant names.
pub spec fn is_supplied(variant: Variant, tokens: Tokens) -> Bool {
  if variant.background is some(paint) and is_broken(tokens.colors, paint) { return false }
  every _, label in variant.labels {
    not is_broken(tokens.colors, label.paint) and tokens.thresholds.has(label.threshold)
  }
}

// Whether a theme has no missing or circular alias, no missing threshold and no see-through root.
pub spec fn is_sound(variants: [Variant], tokens: Tokens) -> Bool {
  every _, paint in tokens.colors { not is_broken(tokens.colors, paint) }
    and every variant in variants { is_supplied(variant, tokens) }
    and every variant in variants {
      if variant.is_root {
        fill_of(variant, tokens.colors) is some(fill) and fill.alpha == 255
      }
    }
}
