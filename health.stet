// The health report. It holds only counts, and never a key, a hash or a seed, so it's safe to log.

import ./history { Decision }
import ./policy { Cause, Load, Reseeding }

pub data Health {
  load: Load,
  trees: Size,
  // No lookup takes more comparisons than this, until the map next changes.
  max_comparisons: Size,
  reseeding: Reseeding,
  // Why the table is crowded now, or none if it isn't.
  diagnosis: Cause?,
  // The remedies so far, oldest first.
  decisions: List<Decision>,
}
