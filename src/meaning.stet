// What a design means, in terms of what its designers declared. The claims about scenes, reports
// and exit codes are stated in these terms. Nothing here runs, or mentions the search.
import ./aliases { Palette, color_in, is_broken }
import ./color { Rgb, Rgba }
import ./components { Label, Variant, may_sit_inside }
import ./design { Design }
import ./scope { Scope }
import ./tokens { Token, Tokens }

spec fn has_alias_of(palette: Palette, name: Text) -> Bool {
  any _, paint in palette { paint.source == :alias(name) }
}

// Whether some alias, background or text names a color, in any theme, component or state.
pub spec fn is_color_used(checked: Design, name: Text) -> Bool {
  has_alias_of(checked.common.colors, name)
    or any _, tokens in checked.themes { has_alias_of(tokens.colors, name) }
    or any variant in checked.variants {
      (variant.background is some(paint) and paint.source == :alias(name))
        or any _, label in variant.labels { label.paint.source == :alias(name) }
    }
}

pub spec fn is_threshold_used(checked: Design, name: Text) -> Bool {
  any variant in checked.variants {
    any _, label in variant.labels { label.threshold == name }
  }
}

// Whether a color or a threshold overrides no common one and nothing uses it, as when it's a
// misspelled override.
pub spec fn is_stray(checked: Design, token: Token) -> Bool {
  opaque

  name = token.name
  match token.kind {
    :color => not checked.common.colors.has(name) and not is_color_used(checked, name)
    :threshold => not checked.common.thresholds.has(name) and not is_threshold_used(checked, name)
  }
}

pub spec fn has_stray_token(checked: Design) -> Bool {
  any _, tokens in checked.themes {
    any token: Token { tokens.has(token) and is_stray(checked, token) }
  }
}

// The color that a variant lays over whatever is behind it.
pub spec fn fill_of(variant: Variant, palette: Palette) -> Rgba? {
  paint = variant.background else return color.transparent
  color_in(palette, paint)
}

// Whether a theme has every color and threshold that a variant names.
pub spec fn is_supplied(variant: Variant, tokens: Tokens) -> Bool {
  if variant.background is some(paint) and is_broken(tokens.colors, paint) { return false }
  every _, label in variant.labels {
    not is_broken(tokens.colors, label.paint) and tokens.thresholds.has(label.threshold)
  }
}

// Whether a theme has no missing or circular alias, no missing threshold and no see-through root.
pub spec fn is_sound(variants: [Variant], tokens: Tokens) -> Bool {
  every _, paint in tokens.colors { not is_broken(tokens.colors, paint) }
    and every variant in variants { is_supplied(variant, tokens) }
    and every variant in variants {
      if variant.is_root {
        fill_of(variant, tokens.colors) is some(fill) and fill.alpha == 255
      }
    }
}

// The background inside a nesting, which lists positions in `variants` from the outermost in. It's
// none unless the nesting starts at a root, and each step of it was declared.
pub spec fn background_of(variants: [Variant], palette: Palette, path: [Size]) -> Rgb? {
  innermost = try variants.get(try path.last())
  fill = try fill_of(innermost, palette)
  if path.size == 1 {
    return if innermost.is_root { fill.rgb } else { none }
  }

  if not may_sit_inside(innermost, try variants.get(path[path.size - 2])) { return none }
  fill.over(try background_of(variants, palette, path[..path.size - 1]))
}

// This is a spec type so that its depth has no limit.
pub spec data Nesting { path: List<Size> }

// Whether some declared nesting gives the variant at a position this background.
pub spec fn can_have(variants: [Variant], palette: Palette, at: Int, background: Rgb) -> Bool {
  opaque

  any nesting: Nesting {
    nesting.path.last() == at and background_of(variants, palette, nesting.path) == background
  }
}

// The formula's value for a text as it's seen on a background, if it has one.
pub spec fn contrast_of(checked: Design, tokens: Tokens, label: Label, background: Rgb) -> F64? {
  ink = try color_in(tokens.colors, label.paint)
  checked.formula.value(ink.over(background), background)
}

// Whether a text reaches the value that its own threshold has in this theme.
pub spec fn is_readable_on(checked: Design, tokens: Tokens, label: Label, background: Rgb) -> Bool {
  contrast_of(checked, tokens, label, background) is some(contrast)
    and tokens.thresholds.get(label.threshold) is some(minimum)
    and contrast >= minimum
}

// Whether the text in the variant at a position has some background, and a contrast on each.
pub spec fn has_verdict(checked: Design, tokens: Tokens, at: Int, label: Label) -> Bool {
  opaque

  any background: Rgb { can_have(checked.variants, tokens.colors, at, background) }
    and every background: Rgb {
      if can_have(checked.variants, tokens.colors, at, background) {
        contrast_of(checked, tokens, label, background) is not none
      }
    }
}

// Whether some declared nesting makes the text in the variant at a position unreadable.
pub spec fn can_be_unreadable(checked: Design, tokens: Tokens, at: Int, label: Label) -> Bool {
  opaque

  any background: Rgb {
    can_have(checked.variants, tokens.colors, at, background)
      and not is_readable_on(checked, tokens, label, background)
  }
}

// Whether some declared nesting gives a text this contrast, and none gives it less.
pub spec fn is_lowest_contrast(
  checked: Design,
  tokens: Tokens,
  at: Int,
  label: Label,
  lowest: F64,
) -> Bool {
  opaque

  any background: Rgb {
    can_have(checked.variants, tokens.colors, at, background)
      and contrast_of(checked, tokens, label, background) is some(contrast)
      and identical(contrast, lowest)
  }
    and every background: Rgb {
      if can_have(checked.variants, tokens.colors, at, background) {
        contrast_of(checked, tokens, label, background) is some(contrast) and lowest <= contrast
      }
    }
}

// Whether a theme is sound, and every text in it can be judged.
pub spec fn is_checkable(checked: Design, tokens: Tokens) -> Bool {
  is_sound(checked.variants, tokens) and every at, variant in checked.variants {
    every _, label in variant.labels { has_verdict(checked, tokens, at, label) }
  }
}

// Whether a theme is sound, and some text in it can be judged and fails.
pub spec fn has_failure(checked: Design, tokens: Tokens) -> Bool {
  is_sound(checked.variants, tokens) and any at, variant in checked.variants {
    any _, label in variant.labels {
      has_verdict(checked, tokens, at, label) and can_be_unreadable(checked, tokens, at, label)
    }
  }
}

pub spec fn has_error(checked: Design) -> Bool {
  any _, tokens in checked.themes { not is_checkable(checked, tokens) }
}

// The exit code that README.md promises for a design. An error counts in any theme, but a failure
// only in `scope`.
pub spec fn outcome(checked: Design, scope: Scope) -> Int {
  if has_error(checked) { return 2 }
  if any theme, tokens in checked.themes { scope.has(theme) and has_failure(checked, tokens) } {
    1
  } else {
    0
  }
}

// Whether a borrower could meet unreadable text: in some theme of `scope`, at the end of some
// declared nesting.
pub spec fn can_show_unreadable_text(checked: Design, scope: Scope) -> Bool {
  any theme, tokens in checked.themes {
    scope.has(theme) and any nesting: Nesting {
      background_of(checked.variants, tokens.colors, nesting.path) is some(background)
        and nesting.path.last() is some(at)
        and checked.variants.get(at) is some(innermost)
        and any _, label in innermost.labels {
          not is_readable_on(checked, tokens, label, background)
        }
    }
  }
}

pub proof fn failure_is_unreadable_text(checked: Design, scope: Scope) {
  claim if not has_error(checked) {
    can_show_unreadable_text(checked, scope) == (outcome(checked, scope) == 1)
  }
}
