// Judges one piece of text against every background that can be behind it.
import ./color { Rgb, Rgba }
import ./formula { Formula, Undefined }
import ./nesting { Backgrounds, Spot, spot_of }

// `text` is the text's color as it's seen, once it has been blended with the background.
pub data Pair { text: Rgb, background: Rgb, contrast: F64, is_readable: Bool }

// The formula has no value for the text on this background, so it can't be called readable.
pub data Unjudged { background: Rgb, reason: Undefined }

// What has to be true of text on a background, for the designers to accept it.
pub spec fn reaches(formula: Formula, ink: Rgba, background: Rgb, minimum: F64) -> Bool {
  formula.value(ink.over(background), background) is some(contrast) and contrast >= minimum
}

// Returns a pair for each background that the surface can have.
pub fn judge(
  backgrounds: Backgrounds,
  surface: Size,
  ink: Rgba,
  formula: Formula,
  minimum: F64,
) -> List<Pair> {
  require surface < backgrounds.surfaces.size

  // Each pair is on a background that can occur, and is judged by the formula and the threshold.
  claim if succeeds {
    every pair in result {
      backgrounds.found.has(Spot { surface, background: pair.background })
        and pair.text == ink.over(pair.background)
        and pair.is_readable == reaches(formula, ink, pair.background, minimum)
    }
  }

  // Each pair has the formula's own value, and text is only left unjudged where there is none.
  claim if succeeds {
    every pair in result {
      formula.value(pair.text, pair.background) is some(contrast)
        and identical(pair.contrast, contrast)
    }
  }

  claim if fails Unjudged(unjudged) {
    backgrounds.found.has(Spot { surface, background: unjudged.background })
      and formula.value(ink.over(unjudged.background), unjudged.background) is none
  }

  claim if succeeds {
    every background: Rgb {
      if backgrounds.found.has(Spot { surface, background }) {
        any pair in result { pair.background == background }
      }
    }
  }

  // No nesting, however deep, puts the text on a background that has no pair.
  claim if succeeds {
    every path: List<Size> {
      if spot_of(backgrounds.surfaces, path) is some(spot) and spot.surface == surface {
        any pair in result { pair.background == spot.background }
      }
    }
  }

  possible = backgrounds.of(surface)
  pairs = possible.map(background => judge_pair(ink, background, formula, minimum))
  prove every path: List<Size> {
    if spot_of(backgrounds.surfaces, path) is some(spot) and spot.surface == surface {
      possible.has(spot.background)
    }
  } by {
    nesting.nothing_is_missed(backgrounds, path)
  }

  pairs
}

fn judge_pair(ink: Rgba, background: Rgb, formula: Formula, minimum: F64) -> Pair {
  text = ink.over(background)
  contrast = formula.contrast(text, background) catch reason {
    fail Unjudged { background, reason }
  }

  Pair { text, background, contrast, is_readable: contrast >= minimum }
}
