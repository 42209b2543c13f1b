// A few chosen nestings, which can be blended again with other colors without a search.
import ./color { Rgb, Rgba }
import ./nesting { Backgrounds, Spot }

// A nesting: a surface inside the nesting at position `outer`, which is an earlier one, or a root.
data Node { outer: Size?, surface: Size }

// Nestings share their outer parts, so that many deep ones cost little more than one.
pub type NestingTree { nodes: Set<Node> }

pub fn NestingTree.new() -> NestingTree { NestingTree { nodes: Set() } }

// Adds the nesting by which each spot was found, and returns their positions.
pub fn NestingTree.add(edit self, backgrounds: Backgrounds, spots: [Spot]) -> List<Size> {
  found = backgrounds.found
  ends = spots.map(spot => found.position(spot) else panic("the spot was found"))
  var needed = Set<Int>()
  for end in ends {
    var next: Int? = end
    while next is some(at) and needed.add(at) { next = found.value_at(at) }
  }

  // A spot is found after the one that it's inside.
  var positions = Map<Int, Size>()
  for at in needed.keys().sorted() {
    outer = found.value_at(at).map(parent => positions[parent])
    node = Node { outer, surface: found.key_at(at).surface }
    @nodes.add(node)
    positions[at] = @nodes.position(node) else panic("it was just added")
  }

  ends.map(end => positions[end])
}

// Returns the background of the nesting at each position, if the surfaces had these fills.
pub fn NestingTree.blend(self, fills: [Rgba]) -> List<Rgb> {
  var seen = List<Rgb>()
  for node in @nodes {
    fill = fills[node.surface]
    seen.push(if node.outer is some(outer) { fill.over(seen[outer]) } else { fill.rgb })
  }

  seen
}
