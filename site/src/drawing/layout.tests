type Few = Int where 0 <= it <= 10
type Boxes = List<(Few, Few)> where 1 <= it.size <= 11
type Links = List<(Few, Few)> where it.size <= 16

// The smallest frame that holds a piece of a line.
fn segments(route: [Point]) -> List<Frame> {
  List.filled_by(route.size - 1, i => {
    (a, b) = (route[i], route[i + 1])
    Frame {
      x: min(a.x, b.x),
      y: min(a.y, b.y),
      width: (a.x - b.x).abs(),
      height: (a.y - b.y).abs(),
    }
  })
}

// How far two frames overlap each way. It's negative if there's a gap between them.
fn overlap(a: Frame, b: Frame) -> (Int, Int) {
  (
    min(a.x + a.width, b.x + b.width) - max(a.x, b.x),
    min(a.y + a.height, b.y + b.height) - max(a.y, b.y),
  )
}

fn touches(a: Frame, b: Frame) -> Bool {
  (across, down) = overlap(a, b)
  across >= 0 and down >= 0
}

fn inside(frame: Frame) -> Frame {
  Frame { x: frame.x + 1, y: frame.y + 1, width: frame.width - 2, height: frame.height - 2 }
}

fn dot(point: Point) -> Frame { Frame { x: point.x, y: point.y, width: 0, height: 0 } }

test "lines join their own boxes, cross none, and never run along each other" (
  sizes: Boxes,
  ends: Links,
) {
  boxes = sizes.map(((w, h)) => Extent { width: 140 + 10 * w, height: 50 + 20 * h })
  links = ends.map(((from, to)) => Link { from: from % boxes.size, to: to % boxes.size })
  drawn = arrange(boxes, links)
  for i, frame in drawn.frames {
    expect frame.width >= boxes[i].width and frame.height >= boxes[i].height
    expect drawn.frames.count(other => touches(frame, other)) == 1
  }

  for i, route in drawn.routes {
    expect touches(dot(route[0]), drawn.frames[links[i].from])
    expect touches(dot(route[route.size - 1]), drawn.frames[links[i].to])
    expect route.all(it => 0 < it.x < drawn.size.width and 0 < it.y < drawn.size.height)
    earlier = drawn.routes[..i].flat_map(other => segments(other))
    for segment in segments(route) {
      expect segment.width == 0 or segment.height == 0
      expect not drawn.frames.any(frame => touches(segment, inside(frame)))
      expect earlier.all(other => not touches(segment, other) or overlap(segment, other) == (0, 0))
    }
  }
}

test "a linking table goes between the two tables that it joins" {
  box = Extent { width: 100, height: 50 }
  drawn = arrange([box, box, box], [Link { from: 2, to: 0 }, Link { from: 2, to: 1 }])
  expect drawn.frames.all(frame => frame.y == margin) and drawn.routes.all(route => route.size == 2)
}

test "nothing at all can be laid out" { expect arrange([], []).frames.is_empty() }
