// Keeps what's known about a town's paths current, so that sites can be screened by it. It holds
// for any footprint.
import ./bitboard { Bitboard }
import ./costs { Budget, OverBudget }
import ./entry { Entry }
import ./geometry { Rect, Strip }
import ./hazards { Hazards }
import ./judges { Judges }
import ./mass { Mass }
import ./screener { Screener }
import ./town { Town }

// The judges have no limit until the hazards have been updated.
internal type Access {
  hazards: Hazards,
  judges: Judges = Judges {},
  screener: Screener = Screener.new(),
}

internal fn Access.new(town: Town) -> Access { Access { hazards: Hazards.new(town) } }

// Catches up with a town whose paths and doors have only changed within these rectangles.
internal fn Access.update(edit self, town: Town, changes: [Rect]) {
  if changes.is_empty() { return }

  @hazards.update(town, changes, Budget.for_hazards(town.rect())) catch OverBudget(_) {
    self = Access.new(town)
    return
  }

  @judges.forget()
  @judges.set_budgets(Budget.for_judge(town.rect()))
}

// Adds to `blocked` the sites that `Screener.run` finds. `town` is the one that it last saw.
//
// An update never takes back a trap or a cup, so all the trees of a bank that was once out of reach
// stay traps, and any number of sites may be suspects for no reason. So the judges give up once
// they've cost about as much as starting again will, and then this does that and the patch anew.
internal fn Access.screen(
  edit self,
  town: Town,
  mass: Mass,
  entry: Entry?,
  offered: Bitboard,
  patch: Rect,
  edit blocked: List<Strip>,
) {
  start = blocked.size
  loop {
    @screener.run(
      town,
      @hazards,
      edit @judges,
      mass,
      entry,
      offered,
      patch,
      edit blocked,
    ) catch OverBudget(_) {
      self = Access.new(town)
      blocked.truncate(start)
      continue
    }

    return
  }
}
