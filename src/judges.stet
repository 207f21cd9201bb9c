// Judges exactly the suspects that no bulk test could settle (walls.stet).
import ./bits
import ./block { Block, clear_block, rows_in }
import ./costs { Budget, OverBudget }
import ./geometry { Cell }
import ./grid { Grid }
import ./scene { Scene }
import ./walls { Judge }

// What a building mustn't cut off: any door that can be reached now, or one of its own doorways,
// which is counted from the site.
internal type Target = any_door | doorway(Cell)

// Each keeps a window of its own. `of_traps` leaves the islands out, and so has far fewer walls.
internal type Judges {
  internal of_all_walls: Judge = Judge.new(),
  internal of_traps: Judge = Judge.new(),
}

// This has to be called when the hazards change.
internal fn Judges.forget(edit self) {
  @of_all_walls.forget()
  @of_traps.forget()
}

internal fn Judges.set_budgets(edit self, budget: Budget) {
  (@of_all_walls.budget, @of_traps.budget) = (budget, budget)
}

// Returns those of some sites at which the building would cut the target off. At the `doubtful`
// ones, the target may have no way from the building's box to open ground.
internal simd fn Judges.cut_off(
  edit self,
  scene: Scene,
  target: Target,
  sites: Block,
  doubtful: Block,
) -> Block {
  (hazards, outline) = (scene.hazards, scene.mass.outline)
  match target {
    :any_door => @each_verdict(scene, sites, doubtful, (edit judge, open, x, y) => {
      judge.cuts_off_door(hazards, open, outline, x, y)
    })
    :doorway(own) => @each_verdict(scene, sites, doubtful, (edit judge, open, x, y) => {
      judge.cuts_off_cell(hazards, open, outline, x, y, Cell { x: x + own.x, y: y + own.y })
    })
  }
}

inline fn Judges.each_verdict(
  edit self,
  scene: Scene,
  sites: Block,
  doubtful: Block,
  is_cut_off: fn(edit Judge, Grid, Int, Int) -> Bool fails OverBudget,
) -> Block {
  var lost = clear_block()
  bits.each_set(0, rows_in(sites), row => {
    bits.each_set(0, sites[row], bit => {
      // A building that's in one piece closes any loop with a single wall. That can't be an island,
      // unless the site is doubtful.
      (x, y) = (scene.x + bit, scene.y + row)
      is_lost = if scene.mass.outline.is_one_piece and ((doubtful[row] >> bit) & 1) == 0 {
        is_cut_off(edit @of_traps, scene.hazards.open, x, y)
      } else {
        is_cut_off(edit @of_all_walls, scene.hazards.reached, x, y)
      }

      if is_lost { lost[row] |= u64(1) << bit }
    })
  })

  lost
}
