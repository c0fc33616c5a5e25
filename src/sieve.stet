// Leaves out the revisions that hardly move a quake, for `--min-shift`.
import ./catalog { Quake, QuakeId, Update }
import ./estimates { Estimate }

pub type MinShift = Duration where it > 0s

pub type Sieve {
  pub readonly min_shift: MinShift,
  // The estimate in each open quake's last printed update.
  shown: Map<QuakeId, Estimate> = Map(),
}

pub fn Sieve.new(min_shift: MinShift) -> Sieve { Sieve { min_shift } }

// Takes the next updates, and returns those to print. Only the quakes in `open` may have more.
pub fn Sieve.sift(
  edit self,
  take updates: List<Update>,
  open: Map<QuakeId, Quake>,
) -> List<Update> {
  var kept = List<Update>()
  for update in take updates {
    if @admit(update) { kept.push(update) }
  }

  // Settling a quake makes no update, so this is the only sign of it.
  if @shown.size > open.size { @shown.retain((id, _) => open.has(id)) }
  kept
}

// Returns whether to print an update.
fn Sieve.admit(edit self, update: Update) -> Bool {
  estimate = update.estimate else {
    @shown.swap_remove(update.quake)
    return true
  }

  if @shown.get(update.quake) is some(shown) and @may_stand_for(shown, estimate) { return false }
  @shown[update.quake] = estimate
  true
}

// Rule 2: a revision that gives up a report is printed however little it moves. Another quake may
// take that report at any time, and a subscriber would then have it in both.
fn Sieve.may_stand_for(self, shown: Estimate, current: Estimate) -> Bool {
  shown.location == current.location
    and Duration.from_ms((current.origin - shown.origin).abs()) < @min_shift
    and not shown.has_any(report => not current.has(report))
}
