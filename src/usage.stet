// Finds which colors and thresholds a design uses.
import ./aliases { Paint }
import ./components { paints_of }
import ./design { Design }
import ./meaning { is_color_used, is_threshold_used }

// An alias counts as a use even if every theme overrides it, or nothing uses the alias itself.
pub fn used_colors(checked: Design) -> Set<Text> {
  claim every name: Text { result.has(name) == is_color_used(checked, name) }

  var used = Set.of(names_in(checked.common.colors.values()))
  for _, tokens in checked.themes { used.extend(names_in(tokens.colors.values())) }
  for variant in checked.variants { used.extend(names_in(paints_of(variant))) }
  used
}

// Returns the colors that stay in use however the themes define one color.
pub fn used_apart_from(take checked: Design, color: Text) -> Set<Text> {
  for _, edit tokens in checked.themes { _ = tokens.colors.swap_remove(color) }
  used_colors(checked)
}

pub fn used_thresholds(checked: Design) -> Set<Text> {
  claim every name: Text { result.has(name) == is_threshold_used(checked, name) }

  Set.of(checked.variants.flat_map(variant => variant.labels.map((_, label) => label.threshold)))
}

fn names_in(paints: [Paint]) -> List<Text> {
  claim every name: Text {
    result.has(name) == any paint in paints { paint.source == :alias(name) }
  }

  paints.filter_map(paint => if paint.source is :alias(name) { name } else { none })
}
