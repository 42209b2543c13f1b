import ./helpers { rgb, rgba }

fn root(fill: Str, take children: List<Size>) -> Surface {
  Surface { fill: rgba(fill), is_root: true, children }
}

fn layer(fill: Str, take children: List<Size> = []) -> Surface {
  Surface { fill: rgba(fill), is_root: false, children }
}

fn Backgrounds.hexes_of(self, surface: Size) -> List<Text> {
  @of(surface).map(background => background.hex())
}

test "a surface inherits a background from each parent, and from no other surface" {
  backgrounds = Backgrounds([root("FFF", [3]), root("000", [3]), root("F00", []), layer("0000")])
  expect backgrounds.hexes_of(3) == ["#FFFFFF", "#000000"]
}

test "an opaque surface hides what is behind it" {
  backgrounds = Backgrounds([root("FFF", [2]), root("000", [2]), layer("0A0")])
  expect backgrounds.hexes_of(2) == ["#00AA00"]
}

test "a surface that no root leads to has no background" {
  expect Backgrounds([root("FFF", []), layer("000", [1])]).hexes_of(1).is_empty()
}

test "a surface inside itself is followed until its color stops changing" {
  backgrounds = Backgrounds([root("FFF", [1]), layer("00000080", [1])])
  expect backgrounds.hexes_of(1).map(hex => hex[1..3]).join(" ") == "7F 3F 1F 0F 07 03 01 00"
  expect backgrounds.nesting_of(Spot { surface: 1, background: rgb("1F1F1F") }) == [0, 1, 1, 1]
}

test "the nesting that is shown is a shortest one" {
  backgrounds = Backgrounds([
    root("FFF", [1, 3]),
    layer("0000", [2]),
    layer("0000", [4]),
    layer("0000", [4]),
    layer("0000"),
  ])

  expect backgrounds.nesting_of(Spot { surface: 4, background: rgb("FFF") }) == [0, 3, 4]
}
