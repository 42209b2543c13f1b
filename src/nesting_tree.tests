import ./helpers { rgba }
import ./nesting { Surface }

test "a nesting is kept once, and can be blended with other fills" {
  fills = [rgba("FFF"), rgba("00000080")]
  backgrounds = Backgrounds([
    Surface { fill: fills[0], is_root: true, children: [1] },
    Surface { fill: fills[1], is_root: false, children: [1] },
  ])

  by_depth = backgrounds.of(1).map(background => Spot { surface: 1, background })
  var tree = NestingTree()
  expect tree.add(backgrounds, [by_depth[1]]) == [2]
  expect tree.add(backgrounds, [by_depth[2], by_depth[0], by_depth[1]]) == [3, 1, 2]
  expect tree.blend(fills).map(seen => Int(seen.red)) == [255, 127, 63, 31]
  expect tree.blend([rgba("000"), rgba("FFFFFF33")]).map(seen => Int(seen.red)) == [0, 51, 92, 125]
}
