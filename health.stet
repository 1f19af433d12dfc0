// The health report. It holds only counts, and never a key, a hash or a seed, so it's safe to log.

import ./history { Decision, Totals }
import ./policy { Cause, Load }
import ./seeds { Reseeding }

pub data Health {
  load: Load,
  // How many entries the caller has reserved room for.
  reserved: Size,
  trees: Size,
  // No lookup takes more comparisons than this, until the map next changes.
  max_comparisons: Int,
  reseeding: Reseeding,
  // Why the table is crowded now, or none if it isn't.
  diagnosis: Cause?,
  // The remedies that are too old to be in `decisions`.
  earlier: Totals,
  // Every failed reseed and the latest 64 other remedies, oldest first.
  decisions: List<Decision>,
}

pub Health is Shown {
  fn text(self) -> Text {
    comparisons = @max_comparisons.with_noun("comparison", "comparisons")
    Reseeding { spare_seeds, failures, max_failures } = @reseeding
    var lines: List<Text> = ["Load: {@load}"]
    if @reserved > 0 {
      lines.push("Reserved: room for {@reserved.with_noun("entry", "entries")}")
    }

    lines += [
      "Lookups: at most {comparisons}, with {@trees.with_noun("tree", "trees")}",
      "Seeds: {spare_seeds} spare, and {failures} of {max_failures} allowed failures used",
      "Diagnosis: {@diagnosis?.explanation() else "no bucket is crowded"}",
    ]

    if @earlier != (Totals {}) { lines.push("- Earlier: {@earlier}.") }
    for decision in @decisions { lines.push("- {decision}") }
    lines.join("\n")
  }
}
