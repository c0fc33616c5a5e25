// Leaves out the revisions that hardly move a quake, for `--min-shift`.
import ./catalog { Quake, QuakeId, Update, last_estimate, shares_no_report }
import ./estimates { Estimate, Report }

pub type MinShift = Duration where it > 0s

pub type Sieve {
  pub readonly min_shift: MinShift,
  // The estimate in each open quake's last printed update.
  shown: Map<QuakeId, Estimate> = Map(),
  // Every update that has been sifted, and those that were returned to be printed.
  pub readonly given: ProofOnly<List<Update>> = proof_only([]),
  pub readonly printed: ProofOnly<List<Update>> = proof_only([]),
}
  // Rule 9: updates are only left out, and never changed, repeated or put in another order.
  claim is_subsequence(@printed, @given)

  // Rule 10: no early estimate or withdrawal is left out.
  claim every update in @given {
    if update.number == 1 or update.estimate is none {
      any each in @printed { identical(each, update) }
    }
  }

  // Rules 2 and 11: a quake's last printed update can stand for its latest one.
  claim every id: QuakeId {
    match (last_estimate(@printed, id), last_estimate(@given, id)) {
      (some(shown), some(current)) => stands_for(shown, current, @min_shift)
      (none, none) => true
      else => false
    }
  }

  claim every id, shown in @shown { identical(last_estimate(@printed, id), shown) }

spec fn is_subsequence(part: [Update], whole: [Update]) -> Bool {
  last = whole.last() else return part.is_empty()
  earlier = whole[..whole.size - 1]
  is_subsequence(part, earlier)
    or (identical(part.last(), last) and is_subsequence(part[..part.size - 1], earlier))
}

spec fn stands_for(shown: Estimate, current: Estimate, min_shift: MinShift) -> Bool {
  shown.location == current.location
    and -min_shift.micros() < 1000 * (current.origin - shown.origin) < min_shift.micros()
    and every report: Report {
      if shown.has(report) { current.has(report) }
    }
}

pub fn Sieve.new(min_shift: MinShift) -> Sieve { Sieve { min_shift } }

// Takes the next updates, and returns those to print. Only the quakes in `open` may have more.
pub fn Sieve.sift(
  edit self,
  take updates: List<Update>,
  open: Map<QuakeId, Quake>,
) -> List<Update> {
  claim identical(@given, old @given + old updates) and identical(@printed, old @printed + result)
  claim if shares_no_report(@given) { shares_no_report(@printed) }

  var kept = List<Update>()
  for update in take updates {
    if @admit(update) { kept.push(update) }
  }

  // Settling a quake makes no update, so this is the only sign of it.
  if @shown.size > open.size { @shown.retain((id, _) => open.has(id)) }
  kept
}

// Returns whether to print an update.
fn Sieve.admit(edit self, update: Update) -> Bool {
  claim identical(@given, old @given + [update])
  claim identical(@printed, if result { old @printed + [update] } else { old @printed })

  // Every revision that may be left out is, so long as its quake is remembered.
  claim if update.number > 1
      and update.estimate is some(current)
      and (old @shown).get(update.quake) is some(shown) {
    result == not stands_for(shown, current, @min_shift)
  }

  is_left_out = update.number > 1
    and update.estimate is some(current)
    and @shown.get(update.quake) is some(shown)
    and @may_stand_for(shown, current)

  @given = proof_only(@given + [update])
  if is_left_out { return false }

  @printed = proof_only(@printed + [update])
  match update.estimate {
    some(estimate) => @shown[update.quake] = estimate
    none => _ = @shown.swap_remove(update.quake)
  }

  true
}

// Rule 2: a revision that gives up a report is printed however little it moves. Another quake may
// take that report at any time, and a subscriber would then have it in both.
fn Sieve.may_stand_for(self, shown: Estimate, current: Estimate) -> Bool {
  claim result == stands_for(shown, current, @min_shift)

  shown.location == current.location
    and Duration.from_ms((current.origin - shown.origin).abs()) < @min_shift
    and not shown.has_any(report => not current.has(report))
}
