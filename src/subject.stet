// Judges one piece of text in a scene. The report and `--mend` both get their verdicts here.
part subject_proof

import ./color { Rgb }
import ./components { Label }
import ./design { Design }
import ./formula { Formula }
import ./meaning { can_be_unreadable, has_verdict }
import ./nesting { Spot }
import ./scene { Ink, Scene, is_ink_of, is_scene_of }
import ./tokens { Tokens }
import ./verdict { Pair, reaches }

// One piece of text, in one state and one theme.
pub data Subject { scene: read Scene, surface: Size, ink: read Ink }

// `pairs` has one for each background, those with the shortest nestings first. `worst` is the first
// of those with the lowest contrast.
pub data Judgment { pairs: List<Pair>, worst: Pair }

// Fails with `verdict.Unjudged` if the formula has no value for some pair.
pub fn Subject.judge(self, formula: Formula) -> Judgment {
  claim succeeds == @is_judged(formula)

  // Each pair is real, and one of them fails just if the text can.
  claim if succeeds {
    every pair in result.pairs { @has_pair(formula, pair) }
      and @can_fail(formula) == any pair in result.pairs { not pair.is_readable }
  }

  claim if succeeds {
    @has_pair(formula, result.worst)
      and @is_lowest(formula, result.worst)
      and result.worst.is_readable == not @can_fail(formula)
  }

  pairs = verdict.judge(@scene.backgrounds, @surface, @ink.chain.color, formula, @ink.minimum)
  worst = pairs.min_by(pair => pair.contrast) else panic("a root leads to every variant")
  Judgment { worst, pairs }
}
