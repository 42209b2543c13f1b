// Finds the best definition of a color without checking the whole theme with each.
//
// One check can meet millions of backgrounds, so definitions are first tried on a few of each
// text's nestings, which are called its probes. Those are real, so a definition may look better
// than it is, but never worse. The one that looks best is then checked in full. Either it's as good
// as it looked, and so no other can beat it, or the nestings that it fails on become probes too.
import ./aliases { Paint }
import ./assessment { Assessment, TextId }
import ./color { Rgb, Rgba }
import ./design { Design }
import ./nesting { Backgrounds, Spot }
import ./nesting_tree { NestingTree }
import ./scene { Look, Scene }
import ./subject { Subject }
import ./verdict { Pair }

// How many of a text's shortest nestings become probes, beside its worst. This only affects speed.
const usual_shortest_count = 1000

const one_percent_alpha: u8 = 3

// `looks` are those of the theme `before` the color `name` changes. `probes` has the positions in
// `nestings` that each text is tried on.
pub type Preview {
  checked: read Design,
  before: read Assessment,
  name: Text,
  shortest_count: Size,
  looks: List<Look>,
  nestings: NestingTree = NestingTree(),
  probes: Map<TextId, Set<Size>> = Map(),
}

// What has been found out about a definition. It stays true, since probes are never taken away.
data Candidate { paint: Paint, is_ruled_out: Bool = false, min_failing: Size = 0 }

// How a definition does on the probes, compared with some failing texts that it has to beat.
type Forecast =
  | harmful              // The theme would have an error, or a text that was `ok` would fail.
  | no_better            // At least as many texts would fail.
  | better(Set<TextId>)  // Just these seem to fail, and they're fewer.

// The first of the candidates that look best, and the texts that seem to fail with it.
data Leader { at: Size, failing: Set<TextId> }

// What a check in full finds: the pair with the lowest contrast, for each text.
type WorstPairs = Map<TextId, Pair>

pub fn Preview.new(
  checked: Design,
  before: Assessment,
  name: Text,
  shortest_count: Size = usual_shortest_count,
) -> Preview {
  themed = Scene(checked.variants, before.tokens) catch _ { panic("an assessed theme is sound") }
  worst = worst_pairs(checked, themed) else panic("each text of an assessed theme has a verdict")
  var preview = Preview { checked, before, name, shortest_count, looks: themed.looks }
  preview.add_worst_and_shortest(themed, worst)
  if before.tokens.colors[name].opacity < 100 { preview.add_deepest_stacks(themed) }
  preview
}

// Returns the first of the definitions that leave the fewest texts failing, if that's fewer than
// `to_beat`. It passes over any that would give the theme an error, or break a text that was `ok`.
pub fn Preview.best(edit self, paints: [Paint], to_beat: Set<TextId>) -> Paint? {
  var candidates = paints.map(paint => Candidate { paint })
  loop {
    leader = try @find_leader(edit candidates, to_beat)
    paint = candidates[leader.at].paint
    themed = Scene(@checked.variants, @before.tokens.with_color(@name, paint)) catch _ {
      panic("a definition that isn't forecast to be harmful is sound")
    }

    worst = worst_pairs(@checked, themed) else {
      candidates[leader.at].is_ruled_out = true
      continue
    }

    failing = Set.of(worst.filter_map((text, pair) => if pair.is_readable { none } else { text }))
    if failing == leader.failing { return paint }

    // This makes the definition look just as it is, so the loop ends if it leads again.
    @add_worst_and_shortest(themed, worst)
  }
}

// Returns none if no candidate looks better than `to_beat`. What each forecast shows is noted in
// its candidate, so that later rounds can skip those that can't lead.
fn Preview.find_leader(self, edit candidates: List<Candidate>, to_beat: Set<TextId>) -> Leader? {
  var leader_at: Size? = none, fewest = to_beat
  for at, edit candidate in candidates {
    if candidate.is_ruled_out or candidate.min_failing >= fewest.size { continue }
    match @forecast(candidate.paint, fewest) {
      :harmful => candidate.is_ruled_out = true

      // The forecast stopped counting when it drew level, so that's all that is known.
      :no_better => candidate.min_failing = fewest.size
      :better(failing) => {
        candidate.min_failing = failing.size
        leader_at = at
        fewest = failing
      }
    }
  }

  Leader { at: try leader_at, failing: fewest }
}

fn Preview.forecast(self, paint: Paint, to_beat: Set<TextId>) -> Forecast {
  value = @value_of(paint) else return :harmful
  fills = @fills_with(value) else return :harmful
  backgrounds = @nestings.blend(fills)

  // Most definitions mend none of these, and then the other texts needn't be tried.
  if not to_beat.any(text => @seems_ok(text, value, backgrounds)) { return :no_better }

  var failing = Set<TextId>()
  for text, _ in @probes {
    if @seems_ok(text, value, backgrounds) { continue }
    if not @before.failing.has(text) { return :harmful }
    failing.add(text)
    if failing.size == to_beat.size { return :no_better }
  }

  :better(failing)
}

// Returns none if the definition would be a missing or circular alias.
fn Preview.value_of(self, paint: Paint) -> Rgba? {
  chain = aliases.resolve(@before.tokens.colors, paint) catch _ { return none }
  if chain.goes_through(@name) { none } else { chain.color }
}

// Returns none if a root would be see-through.
fn Preview.fills_with(self, value: Rgba) -> List<Rgba>? {
  var fills = List<Rgba>()
  for at, look in @looks {
    fill = look.background?.color_with(@name, value) else color.transparent
    if @checked.variants[at].is_root and not fill.is_opaque() { return none }
    fills.push(fill)
  }

  fills
}

fn Preview.seems_ok(self, text: TextId, value: Rgba, backgrounds: [Rgb]) -> Bool {
  ink = @looks[text.surface].inks[text.position]
  top = ink.chain.color_with(@name, value)
  @probes[text].all(at => {
    behind = backgrounds[at]
    @checked.formula.value(top.over(behind), behind) is some(contrast) and contrast >= ink.minimum
  })
}

// Checks a scene in full. Returns none if the formula has no value for some pair, which is an
// error.
fn worst_pairs(checked: Design, themed: Scene) -> WorstPairs? {
  var worst = WorstPairs()
  for surface, look in themed.looks {
    for position, ink in look.inks {
      judgment = Subject { scene: themed, surface, ink }.judge(checked.formula) catch _ {
        return none
      }

      worst[TextId { surface, position }] = judgment.worst
    }
  }

  worst
}

// Adds each text's worst nesting in a scene to its probes, and then its shortest ones.
fn Preview.add_worst_and_shortest(edit self, themed: Scene, worst: WorstPairs) {
  var picks = List<(TextId, Rgb)>()
  for text, pair in worst {
    shortest = themed.backgrounds.of(text.surface).first_items(@shortest_count)
    for background in [pair.background] + shortest { picks.push((text, background)) }
  }

  @add_probes(themed.backgrounds, picks)
}

// A faint tint may only fail text after a hundred layers of itself, and is the costliest to check
// in full. Such a stack is quick to find if the other tints are taken to be clear.
fn Preview.add_deepest_stacks(edit self, themed: Scene) {
  var surfaces = themed.backgrounds.surfaces
  for at, look in themed.looks {
    chain = look.background else continue
    if chain.color.is_opaque() { continue }
    surfaces[at].fill.alpha = if chain.goes_through(@name) { one_percent_alpha } else { 0 }
  }

  stacks = Backgrounds(surfaces)
  deepest = @probes.map((text, _) => {
    (text, stacks.of(text.surface).last() else panic("a root leads to every variant"))
  })

  @add_probes(stacks, deepest)
}

// Adds to each text's probes the nesting that gives it that one of `backgrounds`.
fn Preview.add_probes(edit self, backgrounds: Backgrounds, picks: [(TextId, Rgb)]) {
  spots = picks.map(((text, background)) => Spot { surface: text.surface, background })
  for n, at in @nestings.add(backgrounds, spots) {
    @probes.get_or_insert(picks[n].0, Set()).add(at)
  }
}
