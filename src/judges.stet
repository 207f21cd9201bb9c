// Judges exactly the suspects that no bulk test could settle (walls.stet).
import ./bits
import ./block { Block, clear_block, rows_in }
import ./costs { Budget }
import ./geometry { Cell }
import ./hazards { Hazards }
import ./walls { Judge, Outline }

// What a building mustn't cut off: any door that can be reached now, or one of its own doorways,
// which is counted from the site.
internal type Target = any_door | doorway(Cell)

// Each keeps a window of its own. `of_traps` leaves the islands out, and so has far fewer walls.
internal type Judges {
  internal of_all_walls: Judge = Judge.new(),
  internal of_traps: Judge = Judge.new(),
}

// This has to be called when the hazards change.
internal fn Judges.forget(edit self) {
  @of_all_walls.forget()
  @of_traps.forget()
}

internal fn Judges.set_budgets(edit self, budget: Budget) {
  (@of_all_walls.budget, @of_traps.budget) = (budget, budget)
}

// Returns those of some sites in the block from (x, y) at which a building would cut the target
// off. At the `doubtful` ones, the target may have no way from the building's box to open ground.
internal simd fn Judges.cut_off(
  edit self,
  hazards: Hazards,
  outline: Outline,
  target: Target,
  x: Int,
  y: Int,
  sites: Block,
  doubtful: Block,
) -> Block {
  var lost = clear_block()
  bits.each_set(0, rows_in(sites), row => {
    bits.each_set(0, sites[row], bit => {
      // A building that's in one piece closes any loop with a single wall. That can't be an island,
      // unless the site is doubtful.
      needs_islands = not outline.is_one_piece or ((doubtful[row] >> bit) & 1) == 1
      edit judge = if needs_islands { @of_all_walls } else { @of_traps }
      open = if needs_islands { hazards.reached } else { hazards.open }
      is_cut_off = match target {
        :any_door => judge.cuts_off_door(hazards, open, outline, x + bit, y + row)
        :doorway(own) => {
          cell = Cell { x: x + bit + own.x, y: y + row + own.y }
          judge.cuts_off_cell(hazards, open, outline, x + bit, y + row, cell)
        }
      }

      if is_cut_off { lost[row] |= u64(1) << bit }
    })
  })

  lost
}
