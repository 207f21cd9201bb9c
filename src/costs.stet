// What the work of a refresh or a choice costs. The prices are rough, and they only decide which
// way an answer is found, and never what it is.
//
// There's one unit, the *cell*, which is about the time that a quick new survey spends on each cell
// of the map. So a large map's worth of cells is about a fifth of a frame.
import ./geometry { Rect }

// A number of cells.
internal type Cost = Int

// One turn of an inner loop, such as joining a fence or flooding one cell for a block of sites.
const step: Cost = 4

// A map's worth. Less than 256 by 256 cells takes too little time to be worth saving.
internal inline fn of_map(map: Rect) -> Cost { max(map.size(), 256 * 256) }

// Finding the sites that fit again, around some cells that changed.
internal inline fn of_refitting(cells: Rect) -> Cost { 3 * cells.size() }

// Screening the sites of a footprint that touch some cells. Even one site takes a block or two.
internal inline fn of_screening(cells: Rect, footprint_height: Int) -> Cost {
  max(cells.grown(footprint_height / 2).size(), 256)
}

// Flooding a window, or joining its walls. That goes by its runs of cells, and not by its area.
internal inline fn of_runs(runs: Int) -> Cost { 3 * step * runs }

// Finding out whether a wall is an island.
internal inline fn of_sorting_wall(strips: Int) -> Cost { 4 * step * (2 + strips) }

// Following the cupped cells from a door, to the left and upward, as far as a rectangle's corner.
internal inline fn of_following_cups(cups: Rect) -> Cost { step * (cups.width() + cups.height()) }

// Judging one site. Even the smallest outline needs its share of a window.
internal inline fn of_judging(fences: Int, posts: Int) -> Cost { step * (16 + fences + posts) }

// Making the tour of a window's walls, which is needed to judge a doorway.
internal inline fn of_tour(fences: Int) -> Cost { 8 * step * fences }

// Asking that tour about one fence, for rays that cross this many posts.
internal inline fn of_asking_tour(posts: Int) -> Cost { step * (4 + posts / 8) }

// These three are for a block of sites, and decide whether doorways are tried singly or together.
internal inline fn of_doorways(doorways: Int) -> Cost { 32 * step * doorways }

internal inline fn of_approach(cells: Int) -> Cost { step * cells }

internal inline fn of_basin(basin: Rect) -> Cost { 2 * step * basin.size() }
