// Finds the best definition of a color without checking the whole theme with each.
//
// One check can meet millions of backgrounds, so definitions are first tried on a sample of each
// text's nestings. Those are real, so a definition may look better than it is, but never worse. The
// one that looks best is then checked in full. Either it's as good as it looked, and so no other
// can beat it, or the nestings that it fails on join the sample.
import ./aliases { Paint }
import ./assessment { Assessment, TextId }
import ./color { Rgb, Rgba }
import ./design { Design }
import ./nesting { Backgrounds, Spot }
import ./nesting_tree { NestingTree }
import ./scene { Look, Scene }
import ./subject { Subject }

// How many of a text's shortest nestings are sampled, beside its worst. This only affects speed.
const usual_sample_size = 1000

const one_percent_alpha: u8 = 3

// `looks` are those of the theme `before` the color `name` changes. `samples` has the positions in
// `nestings` that each text is tried on.
pub type Preview {
  checked: read Design,
  before: read Assessment,
  name: Text,
  sample_size: Size,
  looks: List<Look>,
  nestings: NestingTree = NestingTree(),
  samples: Map<TextId, Set<Size>> = Map(),
}

// If a definition does no harm, it's known to leave `at_least` so many texts failing.
data Candidate { paint: Paint, at_least: Size = 0 }

pub fn Preview.new(
  checked: Design,
  before: Assessment,
  name: Text,
  sample_size: Size = usual_sample_size,
) -> Preview {
  themed = Scene(checked.variants, before.tokens) catch _ { panic("an assessed theme is sound") }
  var preview = Preview { checked, before, name, sample_size, looks: themed.looks }
  if not preview.learn_from(themed) { panic("each text of an assessed theme has a verdict") }
  if before.tokens.colors[name].opacity < 100 { preview.sample_deepest_stacks(themed) }
  preview
}

// Returns the first of the definitions that leave the fewest texts failing, if that's fewer than
// `to_beat`. It passes over any that would give the theme an error, or break a text that was `ok`.
pub fn Preview.best(edit self, paints: [Paint], to_beat: Set<TextId>) -> Paint? {
  var remaining = paints.map(paint => Candidate { paint })
  loop {
    (at, failing) = try @most_promising(edit remaining, to_beat)
    paint = remaining[at].paint
    if not @learn_from(@scene_with(paint)) {
      _ = remaining.remove(at)
      continue
    }

    // This definition now looks just as it is, so the loop ends if it comes up again.
    if @forecast(paint, to_beat) == failing { return paint }
  }
}

// Returns the position of the first candidate that looks best, and its forecast.
fn Preview.most_promising(
  self,
  edit remaining: List<Candidate>,
  to_beat: Set<TextId>,
) -> (Int, Set<TextId>)? {
  var chosen: Int? = none, fewest = to_beat
  for at, edit candidate in remaining {
    if candidate.at_least >= fewest.size { continue }
    if @forecast(candidate.paint, fewest) is some(failing) {
      chosen = at
      fewest = failing
    }

    candidate.at_least = fewest.size
  }

  (try chosen, fewest)
}

// Returns the texts that fail on their samples with a definition. It's none if that shows the
// definition to do harm, or to leave as many texts failing as `to_beat` has.
fn Preview.forecast(self, paint: Paint, to_beat: Set<TextId>) -> Set<TextId>? {
  value = try @value_of(paint)
  backgrounds = @nestings.blend(try @fills_with(value))

  // Most definitions mend none of these, and then the other texts needn't be tried.
  if not to_beat.any(text => @seems_ok(text, value, backgrounds)) { return none }

  var failing = Set<TextId>()
  for text, _ in @samples {
    if @seems_ok(text, value, backgrounds) { continue }
    failing.add(text)
    if failing.size == to_beat.size or not @before.failing.has(text) { return none }
  }

  failing
}

// Returns none if the definition would be a missing or circular alias.
fn Preview.value_of(self, paint: Paint) -> Rgba? {
  chain = aliases.resolve(@before.tokens.colors, paint) catch _ { return none }
  if chain.goes_through(@name) { none } else { chain.color }
}

// Returns none if a root would be see-through.
fn Preview.fills_with(self, value: Rgba) -> List<Rgba>? {
  var fills = List<Rgba>()
  for at, look in @looks {
    fill = look.background?.color_with(@name, value) else color.transparent
    if @checked.variants[at].is_root and not fill.is_opaque() { return none }
    fills.push(fill)
  }

  fills
}

fn Preview.seems_ok(self, text: TextId, value: Rgba, backgrounds: [Rgb]) -> Bool {
  ink = @looks[text.surface].inks[text.position]
  top = ink.chain.color_with(@name, value)
  @samples[text].all(at => {
    behind = backgrounds[at]
    @checked.formula.value(top.over(behind), behind) is some(contrast) and contrast >= ink.minimum
  })
}

fn Preview.scene_with(self, paint: Paint) -> Scene {
  pasted = @before.tokens.with_color(@name, paint)
  Scene(@checked.variants, pasted) catch _ { panic("a definition that has a forecast is sound") }
}

// Adds each text's worst nesting in a scene to its sample, and then its shortest ones. Returns
// false if the formula has no value for some pair.
fn Preview.learn_from(edit self, themed: Scene) -> Bool {
  var picks = List<(TextId, Rgb)>()
  for surface, look in themed.looks {
    shortest = themed.backgrounds.of(surface).first_items(@sample_size)
    for position, ink in look.inks {
      worst = Subject { scene: themed, surface, ink }.judge(@checked.formula).worst catch _ {
        return false
      }

      for background in [worst.background] + shortest {
        picks.push((TextId { surface, position }, background))
      }
    }
  }

  @sample(themed.backgrounds, picks)
  true
}

// A faint tint may only fail text after a hundred layers of itself, and is the costliest to check
// in full. Such a stack is quick to find if the other tints are taken to be clear.
fn Preview.sample_deepest_stacks(edit self, themed: Scene) {
  var surfaces = themed.backgrounds.surfaces
  for at, look in themed.looks {
    chain = look.background else continue
    if chain.color.is_opaque() { continue }
    surfaces[at].fill.alpha = if chain.goes_through(@name) { one_percent_alpha } else { 0 }
  }

  stacks = Backgrounds(surfaces)
  deepest = @samples.map((text, _) => {
    (text, stacks.of(text.surface).last() else panic("a root leads to every variant"))
  })

  @sample(stacks, deepest)
}

// Adds to each text's sample the nesting that gives it that one of `backgrounds`.
fn Preview.sample(edit self, backgrounds: Backgrounds, picks: [(TextId, Rgb)]) {
  spots = picks.map(((text, background)) => Spot { surface: text.surface, background })
  for n, at in @nestings.add(backgrounds, spots) {
    @samples.get_or_insert(picks[n].0, Set()).add(at)
  }
}
