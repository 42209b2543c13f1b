// Applies one theme to the components, or says all that stands in the way.
part scene_proof

import ./aliases { Broken, Chain, Paint, Palette, color_in, color_of, is_broken }
import ./color
import ./components { Label, Variant, is_painted_with, may_sit_inside, paints_of }
import ./meaning { Nesting, background_of, can_have, fill_of, is_sound }
import ./nesting { Backgrounds, Spot, Surface, spot_of }
import ./reader { Mistake }
import ./tokens { Tokens }

// A piece of text in one theme. `minimum` is the value of its threshold there.
pub data Ink { name: Text, line: Int, chain: Chain, threshold: Text, minimum: F64 }

// A variant's colors in one theme.
pub data Look { name: Text, background: Chain?, inks: List<Ink> }

// `looks` and the surfaces of `backgrounds` are both in the order of the design's variants.
pub type Scene { pub readonly looks: List<Look>, pub readonly backgrounds: Backgrounds }
  // The colors that are reported are the ones that the search blended.
  claim @looks.size == @backgrounds.surfaces.size
  claim every at, look in @looks { look.fill() == @backgrounds.surfaces[at].fill }

pub data Unusable { mistakes: List<Mistake> }

spec fn is_chain_of(chain: Chain, palette: Palette, paint: Paint) -> Bool {
  aliases.is_chain(palette, chain.links)
    and chain.links[0] == paint
    and color_of(palette, paint, chain.links.size - 1) == chain.color
    and color_in(palette, paint) == chain.color
}

pub spec fn is_ink_of(ink: Ink, label: Label, tokens: Tokens) -> Bool {
  is_chain_of(ink.chain, tokens.colors, label.paint)
    and ink.line == label.line
    and ink.threshold == label.threshold
    and tokens.thresholds.get(label.threshold) is some(minimum)
    and identical(ink.minimum, minimum)
}

spec fn is_look_of(look: Look, variant: Variant, tokens: Tokens) -> Bool {
  has_background = match variant.background {
    some(paint) => look.background is some(chain) and is_chain_of(chain, tokens.colors, paint)
    none => look.background is none
  }

  has_background and look.inks.size == variant.labels.size and every at, ink in look.inks {
    ink.name == variant.labels.key_at(at) and is_ink_of(ink, variant.labels.value_at(at), tokens)
  }
}

pub spec fn is_scene_of(scene: Scene, variants: [Variant], tokens: Tokens) -> Bool {
  scene.looks.size == variants.size
    and every at, look in scene.looks { is_look_of(look, variants[at], tokens) }
    and are_surfaces_of(scene.backgrounds.surfaces, variants, tokens.colors)
    and every spot: Spot {
      scene.backgrounds.found.has(spot)
        == can_have(variants, tokens.colors, spot.surface, spot.background)
    }
}

pub fn Scene.new(variants: [Variant], tokens: Tokens) -> Scene {
  // A sound theme is never refused, and any other always is, with some mistake to show for it.
  claim succeeds == is_sound(variants, tokens)
  claim if fails Unusable(unusable) { unusable.mistakes.size > 0 }

  // Each surface and text has the color that its aliases lead to in this theme, and each text has
  // its own threshold's value. The backgrounds are just those that the declared nesting can
  // produce.
  claim if succeeds { is_scene_of(result, variants, tokens) }

  paints = all_paints(variants, tokens.colors)
  refuse_if_any(broken_aliases(tokens.colors, paints) + missing_thresholds(variants, tokens))
  looks = variants.map(variant => look_of(variant, tokens))
  refuse_if_any(see_through_roots(variants, looks))

  children = components.children_of_each(variants)
  surfaces = List.filled_by(variants.size, at => {
    Surface { fill: looks[at].fill(), is_root: variants[at].is_root, children: children[at] }
  })

  backgrounds = Backgrounds(surfaces)
  prove every spot: Spot {
    backgrounds.found.has(spot) == can_have(variants, tokens.colors, spot.surface, spot.background)
  } by {
    found_is_declared(backgrounds, variants, tokens.colors, spot)
  }

  Scene { looks, backgrounds }
}

// Many colors may depend on one mistake, which is reported once.
fn refuse_if_any(mistakes: [Mistake]) {
  claim succeeds == mistakes.is_empty()
  claim if fails Unusable(unusable) { unusable.mistakes.size > 0 }

  if mistakes.is_empty() { return }
  fail Unusable { mistakes: Set.of(mistakes).into_list().sorted_by(mistake => mistake.line else 0) }
}

fn all_paints(variants: [Variant], palette: Palette) -> List<Paint> {
  claim every paint: Paint {
    result.has(paint)
      == (any _, named in palette { named == paint }
        or any variant in variants { is_painted_with(variant, paint) })
  }

  palette.values() + variants.flat_map(paints_of)
}

fn broken_aliases(palette: Palette, paints: [Paint]) -> List<Mistake> {
  claim result.is_empty() == every paint in paints { not is_broken(palette, paint) }

  var mistakes = List<Mistake>()
  for paint in paints {
    _ = aliases.resolve(palette, paint) catch broken { mistakes.push(explain(broken)) }
  }

  mistakes
}

fn explain(broken: Broken) -> Mistake {
  match broken {
    :missing(paint) => Mistake {
      line: paint.line,
      message: "missing alias: there is no color `{paint.source.text()}`",
    }
    :circular(links) => {
      // A circle is told the same way wherever it was entered, from an override if it has one.
      first = links.find_min_by(link => (link.theme is none, link.line, link.source.text()))
        else panic("a circle has a link")
      circle = links[first..] + links[..first]
      names = aliases.describe(circle.last_items(1) + circle)
      Mistake { line: circle[0].line, message: "circular alias: {names}" }
    }
  }
}

fn missing_thresholds(variants: [Variant], tokens: Tokens) -> List<Mistake> {
  claim result.is_empty() == every variant in variants {
    every _, label in variant.labels { tokens.thresholds.has(label.threshold) }
  }

  variants
    .flat_map(variant => variant.labels.values())
    .filter(label => not tokens.thresholds.has(label.threshold))
    .map(label => Mistake {
      line: label.line,
      message: "there is no threshold `{label.threshold}`",
    })
}

fn see_through_roots(variants: [Variant], looks: [Look]) -> List<Mistake> {
  proved require looks.size == variants.size
  claim result.is_empty() == every at, variant in variants {
    if variant.is_root { looks[at].fill().alpha == 255 }
  }

  var mistakes = List<Mistake>()
  for at, variant in variants {
    if not variant.is_root or looks[at].fill().is_opaque() { continue }
    found = if looks[at].background is some(chain) { aliases.describe(chain.links) } else { "none" }
    message = "root `{variant.name()}` needs an opaque background, but has {found}"
    mistakes.push(Mistake { line: variant.line, message })
  }

  mistakes
}

fn look_of(variant: Variant, tokens: Tokens) -> Look {
  claim is_look_of(result, variant, tokens)

  inks = variant.labels.map((name, label) => Ink {
    name,
    line: label.line,
    chain: chain_of(tokens.colors, label.paint),
    threshold: label.threshold,
    minimum: tokens.thresholds[label.threshold],
  })

  background = variant.background.map(paint => chain_of(tokens.colors, paint))
  Look { name: variant.name(), background, inks }
}

fn chain_of(palette: Palette, paint: Paint) -> Chain {
  claim is_chain_of(result, palette, paint)

  aliases.resolve(palette, paint) catch _ { panic("a theme with a broken alias was refused") }
}

fn Look.fill(self) -> color.Rgba {
  claim if @background is some(chain) { result == chain.color } else { result.alpha == 0 }

  @background?.color else color.transparent
}
