// Puts boxes in the cells of a grid, so that those that are linked end up side by side.
import random

// The positions of two boxes in their list. They're the same for a box that's linked to itself.
pub data Link { from: Size, to: Size }

pub data Cell { column: Int, row: Int }

// Swapping can get stuck, so a small diagram is tried from several starts.
const starts = 12
const most_boxes_to_restart = 24

// Gives each box a cell of its own. No row or column is left empty.
pub fn place(count: Size, links: [Link]) -> List<Cell> {
  neighbors = List.filled_by(count, box => neighbors_of(box, links))
  var cells = grid(count), rng = random.new(1)
  var best = improved(cells, neighbors)
  for _ in 1..(if count <= most_boxes_to_restart { starts } else { 1 }) {
    rng.shuffle(edit cells)
    tried = improved(cells, neighbors)
    if total_cost(tried, neighbors) < total_cost(best, neighbors) { best = tried }
  }

  without_gaps(best[..count])
}

fn neighbors_of(box: Int, links: [Link]) -> List<Size> {
  links.filter(link => link.from == box).map(link => link.to)
    + links.filter(link => link.to == box).map(link => link.from)
}

// The cells past the last box are spare, and give the others room to move.
fn grid(count: Size) -> List<Cell> {
  var columns = 3
  while columns * columns <= count { columns += 1 }
  rows = (count + 1).ceil_div(columns)
  List.filled_by(columns * rows, index => Cell { column: index % columns, row: index / columns })
}

// Swaps two cells for as long as that lowers the cost.
fn improved(take cells: List<Cell>, neighbors: [List<Size>]) -> List<Cell> {
  var has_improved = true
  while has_improved {
    has_improved = false
    for a in 0..neighbors.size {
      for b in a + 1..cells.size {
        before = cost(a, cells, neighbors) + cost(b, cells, neighbors)
        cells.swap(a, b)
        after = cost(a, cells, neighbors) + cost(b, cells, neighbors)
        if after < before { has_improved = true } else { cells.swap(a, b) }
      }
    }
  }

  cells
}

// Long links cost the most. Rows cost a little, since a screen is wider than it's tall.
fn cost(box: Int, cells: [Cell], neighbors: [List<Size>]) -> Int {
  linked = neighbors.get(box) else return 0
  cells[box].row + linked.sum(other => 10 * length_cost(cells[box], cells[other]))
}

fn length_cost(a: Cell, b: Cell) -> Int {
  (across, down) = ((a.column - b.column).abs(), (a.row - b.row).abs())
  across * across + down * down + across * down
}

fn total_cost(cells: [Cell], neighbors: [List<Size>]) -> Int {
  List.filled_by(neighbors.size, box => cost(box, cells, neighbors)).sum()
}

fn without_gaps(cells: [Cell]) -> List<Cell> {
  columns = Set.of(cells.map(cell => cell.column))
  rows = Set.of(cells.map(cell => cell.row))
  cells.map(cell => Cell {
    column: columns.count(column => column < cell.column),
    row: rows.count(row => row < cell.row),
  })
}
