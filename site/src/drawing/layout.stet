// Lays out boxes and the lines between them. A line keeps to the gutters between the grid's rows
// and columns, in a lane of its own, so it never runs through a box or along another line.
import ./placement { Cell, Link }

pub data Extent { width: Int, height: Int }
pub data Point { x: Int, y: Int }
pub data Frame { x: Int, y: Int, width: Int, height: Int }

// There's a frame for each box, and a route for each link, which starts at the link's `from`.
pub data Layout { size: Extent, frames: List<Frame>, routes: List<List<Point>> }

const margin = 20
const gutter_width = 112
const gutter_height = 76
const lane_spacing = 14
const slot_spacing = 32
const first_slot = 15

// Where a line meets the side of a box. Slots count down from the top.
data Socket { box: Size, is_right: Bool, slot: Int }

// Gutter n comes after column n, or after row n.
data Lane { gutter: Int, number: Int }

type Course =
  | upright
  | level(Socket, Socket)
  | bent(Socket, Lane, Socket)
  | detour(Socket, Lane, Lane, Lane, Socket)

// Counts the slots and lanes that have been handed out.
data Traffic {
  slots: Map<(Size, Bool), Int> = Map(),
  down_lanes: Map<Int, Int> = Map(),
  across_lanes: Map<Int, Int> = Map(),
  upright_below: Set<Cell> = Set(),
}

// Where a column or a row starts, how large it is, and how large the gutter after it is.
data Track { start: Int, size: Int, gutter: Int, lanes: Int }

pub fn arrange(boxes: [Extent], links: [Link]) -> Layout {
  cells = placement.place(boxes.size, links)
  var traffic = Traffic {}

  // Straight lines go first, so that they get the same slot on both sides.
  straight = links.map(link => traffic.straight_course(link, cells))
  courses = List.filled_by(links.size, i => straight[i] else traffic.bent_course(links[i], cells))

  heights = List.filled_by(boxes.size, box => max(boxes[box].height, traffic.height_needed(box)))
  columns =
    tracks(cells.map(it => it.column), boxes.map(it => it.width), traffic.down_lanes, gutter_width)
  rows = tracks(cells.map(it => it.row), heights, traffic.across_lanes, gutter_height)
  frames = List.filled_by(boxes.size, box => {
    (column, row) = (columns[cells[box].column], rows[cells[box].row])
    Frame { x: column.start, y: row.start, width: column.size, height: heights[box] }
  })

  routes = List.filled_by(links.size, i => route(courses[i], links[i], frames, columns, rows))
  Layout { size: Extent { width: length(columns), height: length(rows) }, frames, routes }
}

fn Traffic.straight_course(edit self, link: Link, cells: [Cell]) -> Course? {
  (from, to) = (cells[link.from], cells[link.to])
  if from.row == to.row and (from.column - to.column).abs() == 1 {
    goes_right = from.column < to.column
    return :level(@socket(link.from, goes_right), @socket(link.to, not goes_right))
  }

  upper = if from.row < to.row { from } else { to }
  is_stacked = from.column == to.column and (from.row - to.row).abs() == 1
  if not is_stacked or @upright_below.has(upper) { return none }
  @upright_below.add(upper)
  :upright
}

fn Traffic.bent_course(edit self, link: Link, cells: [Cell]) -> Course {
  (from, to) = (cells[link.from], cells[link.to])
  start = @bent_socket(link.from, from.column <= to.column)
  end = @bent_socket(link.to, to.column <= from.column)
  start_gutter = if start.is_right { from.column } else { from.column - 1 }
  end_gutter = if end.is_right { to.column } else { to.column - 1 }
  first = next_lane(edit @down_lanes, start_gutter)
  if start_gutter == end_gutter { return :bent(start, first, end) }
  across = next_lane(edit @across_lanes, min(from.row, to.row))
  :detour(start, first, across, next_lane(edit @down_lanes, end_gutter), end)
}

// A slot is counted in half steps.
fn Traffic.socket(edit self, box: Size, is_right: Bool) -> Socket {
  edit used = @slots.get_or_insert((box, is_right), 0)
  used += 1
  Socket { box, is_right, slot: 2 * (used - 1) }
}

// Lines that enter a gutter from its two sides are half a step apart, so that they can't merge.
fn Traffic.bent_socket(edit self, box: Size, is_right: Bool) -> Socket {
  socket = @socket(box, is_right)
  if is_right { socket } else { Socket { ..socket, slot: socket.slot + 1 } }
}

fn next_lane(edit lanes: Map<Int, Int>, gutter: Int) -> Lane {
  edit used = lanes.get_or_insert(gutter, 0)
  used += 1
  Lane { gutter, number: used - 1 }
}

fn Traffic.height_needed(self, box: Size) -> Int {
  max(@slots.get((box, true)) else 0, @slots.get((box, false)) else 0) * slot_spacing + 10
}

// `positions` has each box's column or row, and `sizes` has its width or height.
fn tracks(
  positions: [Int],
  sizes: [Int],
  lanes_used: Map<Int, Int>,
  usual_gutter: Int,
) -> List<Track> {
  count = (positions.max() else -1) + 1
  var found = List<Track>(), start = margin
  for position in 0..count {
    var size = 0
    for box, at in positions {
      if at == position { size = max(size, sizes[box]) }
    }

    lanes = lanes_used.get(position) else 0
    is_needed = position < count - 1 or lanes > 0
    gutter = if is_needed { usual_gutter + lanes * lane_spacing } else { 0 }
    found.push(Track { start, size, gutter, lanes })
    start += size + gutter
  }

  found
}

fn length(tracks: [Track]) -> Int { 2 * margin + tracks.sum(track => track.size + track.gutter) }

fn Lane.position(self, tracks: [Track]) -> Int {
  track = tracks[@gutter]
  middle = track.start + track.size + track.gutter / 2
  middle + (2 * @number + 1 - track.lanes) * lane_spacing / 2
}

fn Socket.point(self, frames: [Frame]) -> Point {
  frame = frames[@box]
  x = if @is_right { frame.x + frame.width } else { frame.x }
  Point { x, y: frame.y + first_slot + @slot * slot_spacing / 2 }
}

fn route(
  course: Course,
  link: Link,
  frames: [Frame],
  columns: [Track],
  rows: [Track],
) -> List<Point> {
  match course {
    :upright => [
      facing(frames[link.from], frames[link.to]),
      facing(frames[link.to], frames[link.from]),
    ]
    :level(start, end) => [start.point(frames), end.point(frames)]
    :bent(start, lane, end) => {
      (a, b, x) = (start.point(frames), end.point(frames), lane.position(columns))
      [a, Point { x, y: a.y }, Point { x, y: b.y }, b]
    }
    :detour(start, first, across, last, end) => {
      (a, b) = (start.point(frames), end.point(frames))
      (x1, y, x2) = (first.position(columns), across.position(rows), last.position(columns))
      [
        a,
        Point { x: x1, y: a.y },
        Point { x: x1, y },
        Point { x: x2, y },
        Point { x: x2, y: b.y },
        b,
      ]
    }
  }
}

// The middle of the top or the bottom of a frame, whichever faces the other.
fn facing(frame: Frame, other: Frame) -> Point {
  Point {
    x: frame.x + frame.width / 2,
    y: if frame.y < other.y { frame.y + frame.height } else { frame.y },
  }
}
