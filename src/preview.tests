import ./candidates
import ./helpers { lender }

test "a preview agrees with a full assessment, for each candidate in the lender's design" {
  checked = design.parse(lender.utf8_lossy())
  tokens = checked.themes[each("light", "outdoor")]
  name = each("paper", "ink", "gray-900", "danger", "text.muted", "tint.overdue")
  before = assessment.assess(checked, tokens) else panic("it has no error")
  var quick = Preview(checked, before, name)
  for paint in candidates.alternatives(tokens.colors, tokens.colors[name]) {
    pasted = tokens.with_color(name, paint)
    helps = assessment.assess(checked, pasted) is some(after) and after.failing.is_empty()
    expect (quick.best([paint], before.failing) == paint) == helps
  }
}

table Source | text: Str {
  black      | "#000"
  dark       | "#444"
  gray       | "#999"
  white      | "#FFF"
  whole      | "c"
  half       | "c at 50%"
  mist       | "#FFF at 20%"
  smoke      | "#000 at 8%"
}

type Tenths = Int where 1 <= it <= 10

// Every color is a gray, so that there are few enough backgrounds to assess each candidate in full.
// The formula has no value for text of one level, which `gap` picks.
data Grays {
  level: u8,
  opacity: Tenths,
  fills: [Source; 3],
  texts: [(Source, Tenths); 4],
  gap: Tenths,
}

fn Grays.source(self) -> Text {
  [a, b, d, e] = @texts.map(((ink, needs)) => "{ink.text} needs t{needs}") else panic("it has four")
  """
    formula contrast(t: color, b: color) = abs(t.green - b.green) + 0 / (t.green - {23 * @gap})
    {List.filled_by(11, n => "threshold t{n} = {12 * n}").join(" ")}
    color c = #{Int(@level).hex(2).repeat(3)} at {10 * @opacity}%  theme light
    component page \{ root  background = #EEE  text a = {a} }
    component card \{
      inside page, card  background = {@fills[0].text}
      state on \{ background = {@fills[1].text}  text b = {b} }
    }
    component row \{ inside card:default  background = {@fills[2].text}  text d = {d}  text e = {e} }
    """
}

test "whatever its probes miss, a preview finds what assessing every candidate does" (
  grays: Grays,
) {
  set_time_limit(120s)
  checked = design.parse(grays.source())
  tokens = checked.themes["light"]
  before = assessment.assess(checked, tokens) else return  // A design with an error isn't mended.
  paints = candidates.alternatives(tokens.colors, tokens.colors["c"])
  var best: Paint? = none, fewest = before.failing.size
  for paint in paints {
    after = assessment.assess(checked, tokens.with_color("c", paint)) else continue
    if after.failing.size < fewest and before.failing.has_all(after.failing) {
      best = paint
      fewest = after.failing.size
    }
  }

  for shortest_count in [0, 2, usual_shortest_count] {
    var quick = Preview(checked, before, "c", shortest_count)
    expect quick.best(paints, before.failing) == best
  }
}
