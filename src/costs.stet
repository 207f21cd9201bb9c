// How a refresh and a choice keep to their limits in NOTES.md. Nothing here changes an answer.
//
// Work is priced in one unit, the *cell*, which is about the time that a quick new survey spends on
// each cell of the map. The prices are rough. A large map's worth is about a fifth of a frame.
//
// Both calls do some of a new survey's work: they find the sites that fit, sift them, and screen
// each at most once (patches.stet). Every shortcut that could cost more than it saves has a
// `Budget`. When that runs out, the shortcut fails with `OverBudget`, and one caller starts afresh.
//
//     Budget   In maps  It pays for                            When it runs out
//     changes  1        finding the window around each change, `Survey.refresh` makes a new survey
//                       and the work that those lead to
//     hazards  1/2      sorting the walls near the changes     `Access.update` makes new hazards
//     judge    1 each   the two judges' verdicts, since the    `Access.screen` makes new hazards,
//                       hazards were last updated              and screens that patch again
//     record   1        the screening that a footprint on the  `Shelf.spoil` forgets the footprint
//                       shelf has missed
//
// What's made afresh has no budget, so nothing starts again twice in one call. A refresh then does
// at most a new survey's work, and wastes at most the first three rows. That's three and a half
// maps if they all run out at their very end, and is the "about half a frame more" of its limit.
//
// A choice can waste only what the judges have left. Its limit has a second new survey's time for
// shelving one footprint's withheld sites and restoring another's, and `record` keeps the list of
// stale places short. The scripts in test/ that end in _times.sh check both limits.
import ./geometry { Rect }

// A number of cells.
internal type Cost = Int

// What a shortcut may still spend.
internal data Budget { left: Cost }

internal data OverBudget {}

internal inline fn Budget.spend(edit self, cost: Cost) fails OverBudget {
  @left -= cost
  if @left < 0 { fail OverBudget {} }
}

internal inline fn Budget.unlimited() -> Budget { Budget { left: Int.max_value() } }

internal inline fn Budget.for_changes(map: Rect) -> Budget { Budget { left: of_map(map) } }

// An ordinary update needs far less than the judges.
internal inline fn Budget.for_hazards(map: Rect) -> Budget { Budget { left: of_map(map) / 2 } }

internal inline fn Budget.for_judge(map: Rect) -> Budget { Budget { left: of_map(map) } }

// A record is only worth its memory while catching up costs less than screening the whole map.
internal inline fn Budget.for_record(map: Rect) -> Budget { Budget { left: map.size() - 1 } }

// One turn of an inner loop, such as joining a fence or flooding one cell for a block of sites.
const step: Cost = 4

// A map's worth. Less than 256 by 256 cells takes too little time to be worth saving.
inline fn of_map(map: Rect) -> Cost { max(map.size(), 256 * 256) }

// Finding the sites that fit again, around some cells that changed.
internal inline fn of_refitting(cells: Rect) -> Cost { 3 * cells.size() }

// Screening the sites of a footprint that touch some cells. Even one site takes a block or two.
internal inline fn of_screening(cells: Rect, footprint_height: Int) -> Cost {
  max(cells.grown(footprint_height / 2).size(), 256)
}

// Flooding a window, or joining its walls. That goes by its runs of cells, and not by its area.
internal inline fn of_runs(runs: Int) -> Cost { 3 * step * runs }

// Finding out whether a wall is an island.
internal inline fn of_sorting_wall(strips: Int) -> Cost { 4 * step * (2 + strips) }

// Following the cupped cells from a door, to the left and upward, as far as a rectangle's corner.
internal inline fn of_following_cups(cups: Rect) -> Cost { step * (cups.width() + cups.height()) }

// Judging one site. Even the smallest outline needs its share of a window.
internal inline fn of_judging(fences: Int, posts: Int) -> Cost { step * (16 + fences + posts) }

// Making the tour of a window's walls, which is needed to judge a doorway.
internal inline fn of_tour(fences: Int) -> Cost { 8 * step * fences }

// Asking that tour about one fence, for rays that cross this many posts.
internal inline fn of_asking_tour(posts: Int) -> Cost { step * (4 + posts / 8) }

// These three are for a block of sites, and decide whether doorways are tried singly or together.
internal inline fn of_doorways(doorways: Int) -> Cost { 32 * step * doorways }

internal inline fn of_approach(cells: Int) -> Cost { step * cells }

internal inline fn of_basin(basin: Rect) -> Cost { 2 * step * basin.size() }
