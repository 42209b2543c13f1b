// Why a chain that ends in a literal gives its paint's color, and why any other gives none.
part of aliases

spec fn faded_by(links: [Paint], literal: Rgba) -> Rgba {
  first = links.first() else return literal
  faded_by(links[1..], literal).faded(first.opacity)
}

proof fn chain_gives_color(palette: Palette, links: [Paint], literal: Rgba) {
  require is_chain(palette, links) and links[links.size - 1].source == :literal(literal)
  claim color_of(palette, links[0], links.size - 1) == faded_by(links, literal)

  if links.size > 1 { chain_gives_color(palette, links[1..], literal) }
}

proof fn more_hops_agree(palette: Palette, paint: Paint, hops: Int, more: Int) {
  require hops <= more and color_of(palette, paint, hops) is not none
  claim color_of(palette, paint, more) == color_of(palette, paint, hops)
  decreases max(hops, 0)

  if paint.source is :alias(name) and palette.get(name) is some(target) {
    more_hops_agree(palette, target, hops - 1, more - 1)
  }
}

// Whether a chain's last link is an alias of nothing, or of the link at `back`.
spec fn is_dead_end(palette: Palette, links: [Paint], back: Int) -> Bool {
  is_chain(palette, links)
    and 0 <= back < links.size
    and links[links.size - 1].source is :alias(name)
    and (not palette.has(name) or palette.get(name) == links[back])
}

proof fn no_way_out(palette: Palette, links: [Paint], back: Int) {
  require is_dead_end(palette, links, back)
  claim is_broken(palette, links[0])

  prove every hops: Size { color_of(palette, links[0], hops) is none } by {
    no_color_within(palette, links, back, 0, hops)
  }
}

proof fn no_color_within(palette: Palette, links: [Paint], back: Int, at: Int, hops: Int) {
  require is_dead_end(palette, links, back) and 0 <= at < links.size and hops >= 0
  claim color_of(palette, links[at], hops) is none
  decreases hops

  if hops > 0 {
    no_color_within(palette, links, back, if at + 1 < links.size { at + 1 } else { back }, hops - 1)
  }
}
