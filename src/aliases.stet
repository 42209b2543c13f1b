// Follows a color's aliases through one theme's named colors.
part aliases_proof

import ./color { Percent, Rgba }

pub type Source = literal(Rgba) | alias(Text)

// A color as a designer wrote it, such as `#101828` or `ink at 60%`. `theme` is the theme in whose
// block it was written, if any.
pub data Paint { source: Source, opacity: Percent = 100, line: Int, theme: Text? = none }

// Whether a theme declares this itself, and so doesn't get it from a parent or the common tokens.
pub fn Paint.is_declared_in(self, theme: Text) -> Bool { @theme == theme }

// The named colors of one theme.
pub type Palette = Map<Text, Paint>

// `links` starts with the paint that was resolved, and each later one defines the alias before it.
pub data Chain { links: List<Paint>, color: Rgba }

pub type Broken =
  | missing(Paint)         // This paint is an alias of a name that isn't defined.
  | circular(List<Paint>)  // Each of these is an alias of the next, and the last one of the first.

// What a paint means: its color, if at most `hops` aliases lead to a literal.
pub spec fn color_of(palette: Palette, paint: Paint, hops: Int) -> Rgba? {
  decreases max(hops, 0)

  match paint.source {
    :literal(literal) => literal.faded(paint.opacity)
    :alias(name) => {
      if hops <= 0 { return none }
      (try color_of(palette, try palette.get(name), hops - 1)).faded(paint.opacity)
    }
  }
}

// Whether a paint has no color, however many aliases are followed.
pub spec fn is_broken(palette: Palette, paint: Paint) -> Bool {
  every hops: Size { color_of(palette, paint, hops) is none }
}

// A paint's color in a theme. `resolve` claims that this is none just when the paint is broken.
pub spec fn color_in(palette: Palette, paint: Paint) -> Rgba? {
  color_of(palette, paint, palette.size)
}

spec fn refers_to(palette: Palette, from: Paint, to: Paint) -> Bool {
  from.source is :alias(name) and palette.get(name) == to
}

pub spec fn is_chain(palette: Palette, links: [Paint]) -> Bool {
  links.size > 0 and every at in 1..links.size { refers_to(palette, links[at - 1], links[at]) }
}

spec fn is_cause(palette: Palette, broken: Broken) -> Bool {
  match broken {
    :missing(paint) => paint.source is :alias(name) and not palette.has(name)
    :circular(links) =>
      is_chain(palette, links) and refers_to(palette, links[links.size - 1], links[0])
  }
}

pub fn resolve(palette: Palette, paint: Paint) -> Chain {
  claim if succeeds {
    is_chain(palette, result.links)
      and result.links[0] == paint
      and color_of(palette, paint, result.links.size - 1) == result.color
  }

  claim if succeeds { color_in(palette, paint) == result.color }
  claim fails == is_broken(palette, paint)
  claim if fails Broken(broken) { is_cause(palette, broken) }
  claim terminates

  var links: List<Paint> = [paint], seen = Set<Text>()
  loop {
    invariant is_chain(palette, links) and links[0] == paint and links.size == seen.size + 1
    invariant every at in 0..seen.size { palette.get(seen.key_at(at)) == links[at + 1] }
    decreases palette.keys().count(name => not seen.has(name))

    last = links[links.size - 1]
    match last.source {
      :literal(literal) => {
        proof chain_gives_color(palette, links, literal)
        proof pigeonhole(seen.keys(), name => name, palette.keys())
        proof more_hops_agree(palette, paint, links.size - 1, palette.size)
        return Chain { color: fade_along(links, literal), links }
      }
      :alias(name) => {
        next = palette.get(name) else {
          proof no_way_out(palette, links, 0)
          fail Broken.missing(last)
        }

        if seen.position(name) is some(at) {
          proof no_way_out(palette, links, at + 1)
          fail Broken.circular(links[at + 1..])
        }

        seen.add(name)
        links.push(next)
      }
    }
  }
}

// Applies each link's opacity, starting at the literal's end, so that an alias always starts from
// the very color that its target has.
fn fade_along(links: [Paint], literal: Rgba) -> Rgba {
  claim result == faded_by(links, literal)

  var faded = literal
  for link in reverse links { faded = faded.faded(link.opacity) }

  faded
}

pub fn Chain.goes_through(self, name: Str) -> Bool {
  @links.any(link => link.source is :alias(target) and target == name)
}

// Returns the color that a chain would have if a name, which needn't be on it, had another value.
pub fn Chain.color_with(self, name: Str, value: Rgba) -> Rgba {
  at = @links.find_where(link => link.source is :alias(target) and target == name)
    else return @color
  fade_along(@links[..at + 1], value)
}

// Writes a chain as in `text.muted -> ink (dark) at 60% -> #FFFFFF`. A name that a theme has
// overridden is followed by that theme.
pub fn describe(links: [Paint]) -> Text {
  var steps = List<Text>()
  for at, link in links {
    var step = link.source.text()
    if links.get(at + 1)?.theme is some(theme) { step.add(" ({theme})") }
    if link.opacity != 100 { step.add(" at {link.opacity}%") }
    steps.push(step)
  }

  steps.join(" -> ")
}

pub fn Source.text(self) -> Text {
  match self {
    :literal(literal) => literal.hex()
    :alias(name) => name
  }
}
