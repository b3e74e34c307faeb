// Says how far each mark is from level under a correction.
import ./correction { Correction }
import ./mark { Mark }
import ./sphere { Sphere }

// The largest miss that the user accepts.
pub type Limit = F64 where it.is_finite() and it >= 0, "has to be a number of rows, 0 or more"

pub data Miss {
  mark: Mark,
  rows: F64,  // rounded to a hundredth, so that it's compared and sorted as it's printed
}

pub Miss is Shown {
  fn text(self) -> Text { "miss {@rows.to_fixed(2)} {@mark}" }
}

// A refusal for a miss above the limit. It holds every mark's miss, for the report.
pub data OverLimit { misses: List<Miss>, limit: Limit }

pub OverLimit is Shown {
  fn text(self) -> LogLine { "a mark misses by more than --max-miss {@limit} allows" }
}

// The angle whose sine is the mark's error, without a sign.
pub fn rows_missed(view: Sphere, applied: Correction, given: Mark) -> F64 {
  // Rounding can take the error just past 1, for a point that ends up on a pole.
  sine = min(given.normal(view).dot(applied.up()).abs(), 1.0)
  (sine.asin() / view.radians_per_pixel()).round_to(2)
}

pub fn measure(view: Sphere, applied: Correction, marks: [Mark]) -> List<Miss> {
  claim result.size == marks.size
  claim every at, miss in result {
    identical(miss.mark, marks[at]) and identical(miss.rows, rows_missed(view, applied, marks[at]))
  }

  marks.map(given => Miss { mark: given, rows: rows_missed(view, applied, given) })
}

// The largest miss comes first, and ties go by the lines' bytes.
pub fn lines(misses: [Miss]) -> List<Text> {
  misses.map(miss => (-miss.rows, "{miss}")).sorted().map(((_, line)) => line)
}

pub spec fn are_within(view: Sphere, applied: Correction, marks: [Mark], limit: Limit) -> Bool {
  every given in marks { rows_missed(view, applied, given) <= limit }
}

// Reordering the marks, or an edge's ends, can't take a miss over a limit or back.
pub proof fn order_is_ignored(
  view: Sphere,
  applied: Correction,
  marks: [Mark],
  flipped: [Mark],
  shuffled: [Mark],
  limit: Limit,
) {
  require mark.is_reordering(marks, flipped, shuffled)
  claim are_within(view, applied, marks, limit) == are_within(view, applied, shuffled, limit)

  prove every i in 0..marks.size { identical(flipped[i].normal(view), marks[i].normal(view)) }

  prove are_within(view, applied, marks, limit) == are_within(view, applied, flipped, limit)
}
