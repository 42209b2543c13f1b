// Explains a background by a nesting that produces it, and the layers that show in it.
import ./aliases { Chain }
import ./color { Rgb }
import ./nesting { Spot, spot_of }
import ./scene { Scene }

// The background of the surface at `depth` in a nesting, and the color that it ends up as.
pub data Layer { depth: Size, chain: read Chain, seen: Rgb }

// `path` lists surfaces from the root in, and `layers` starts at the innermost opaque one.
pub data Origin { path: List<Size>, layers: List<Layer> }

// Whether a layer has its own surface's alias chain, and the color that the nesting has there.
spec fn is_layer_of(layer: Layer, themed: Scene, path: [Size]) -> Bool {
  path.get(layer.depth) is some(surface)
    and themed.looks.get(surface) is some(look)
    and look.background == layer.chain
    and spot_of(themed.backgrounds.surfaces, path[..layer.depth + 1])?.background == layer.seen
}

// Whether someone who blends just these layers by hand gets each color, and then the background.
spec fn add_up_to(layers: [Layer], background: Rgb) -> Bool {
  layers.size > 0
    and layers[0].chain.color.alpha == 255
    and layers[0].seen == layers[0].chain.color.rgb
    and every at in 1..layers.size {
      layers[at - 1].depth < layers[at].depth
        and layers[at].chain.color.alpha < 255
        and layers[at].seen == layers[at].chain.color.over(layers[at - 1].seen)
    }
    and layers[layers.size - 1].seen == background
}

pub fn Origin.new(themed: Scene, spot: Spot) -> Origin {
  require themed.backgrounds.found.has(spot)
  claim spot_of(themed.backgrounds.surfaces, result.path) == spot
  claim every layer in result.layers { is_layer_of(layer, themed, result.path) }
  claim add_up_to(result.layers, spot.background)

  path = themed.backgrounds.nesting_of(spot)
  surfaces = themed.backgrounds.surfaces
  bottom = path.find_last_where(surface => surfaces[surface].fill.is_opaque())
    else panic("a root is opaque")

  var layers = List<Layer>(), seen = surfaces[path[bottom]].fill.rgb
  for depth in bottom..path.size {
    invariant every layer in layers { layer.depth < depth and is_layer_of(layer, themed, path) }
    invariant if depth == bottom {
      layers.is_empty()
    } else {
      add_up_to(layers, seen) and spot_of(surfaces, path[..depth])?.background == seen
    }

    proof nesting.each_step_blends(surfaces, path, depth)
    chain = themed.looks[path[depth]].background else continue
    seen = chain.color.over(seen)
    layers.push(Layer { depth, chain, seen })
  }

  Origin { path, layers }
}
