// Draws the tables as an entity-relationship diagram, in crow's foot notation.
import /site/src/drawing/layout { Frame, Point }
import /site/src/drawing/picture {
  Card, End, Line, Row, Status, badge_room, flag_width, heading_height, row_height,
}
import /site/src/rules/meaning { Concept }
import /site/src/rules/wording
import /site/src/state/spotlight
import /site/src/state/work

pub view Diagram() {
  size = work.diagram.size

  // A small design is given a margin, or it would be blown up to fill the pane.
  (width, height) = (max(size.width, 640), max(size.height, 200))

  <svg
    class="diagram"
    viewBox="{(size.width - width) / 2} {(size.height - height) / 2} {width} {height}"
    width={width}
    height={height}
    role="group"
    aria-label="A diagram of {work.tables.size.with_noun("table", "tables")}"
  >
    for index, (line, route) in work.diagram.lines key index {
      <Connector line={line} route={route}/>
    }
    for (card, frame) in work.diagram.cards key card.concept {
      <TableCard card={card} frame={frame}/>
    }
  </svg>
}

// A part of the diagram that lights up its marks when it's pointed at, and is traced by a click.
// The keyboard reaches the same parts through the Trace tab.
view Traceable(concept: Concept, children: view(), ...g) {
  <g
    ...
    role="presentation"
    class.lit={spotlight.lit == concept}
    on.pointerenter={spotlight.hover(concept)}
    on.pointerleave={spotlight.hover(none)}
    on.click={spotlight.follow(concept)}
  >
    children()
  </g>
}

view TableCard(card: Card, frame: Frame) {
  <g
    class="table-card ink-{card.concept.kind().name}"
    class.lit={spotlight.lit == card.concept}
    data-table={card.name}
    style.transform="translate({frame.x}px, {frame.y}px)"
  >
    <rect class="body" width={frame.width} height={frame.height} rx="7"/>
    <Traceable class="heading" concept={card.concept}>
      <path d="M0 {heading_height}V7Q0 0 7 0H{frame.width - 7}q7 0 7 7V{heading_height}Z"/>
      <text x="10" y="20">{card.name}</text>
    </Traceable>
    if (card.status != :settled or card.is_assumed) and card.concept is :relationship(link) {
      <Traceable class="recurring {card.status.name}" concept={card.concept}>
        <title>{wording.how_many(work.brief, :recurrence(link))}</title>
        <Flags
          status={card.status}
          is_assumed={card.is_assumed}
          x={frame.width - 15}
          y={heading_height / 2}
        />
      </Traceable>
    }
    for index, row in card.drawn_rows() key index {
      <ColumnRow row={row} top={heading_height + 4 + index * row_height} width={frame.width}/>
    }
    <rect class="edge" width={frame.width} height={frame.height} rx="7"/>
  </g>
}

view ColumnRow(row: Row, top: Int, width: Int) {
  flags_width = badge_room(row.is_assumed) + if row.status == :settled { 0 } else { flag_width }

  <Traceable
    concept={row.concept}
    class="column {row.status.name} ink-{row.concept.kind().name}"
    transform="translate(0 {top})"
  >
    <rect width={width} height={row_height}/>
    <text class="keys" x="8" y="14.5">{row.keys}</text>
    <text class="name" x="38" y="15">{row.name}</text>
    <text class="detail" x={width - 10 - flags_width} y="15">{row.detail}</text>
    <Flags status={row.status} is_assumed={row.is_assumed} x={width - 15} y={row_height / 2}/>
  </Traceable>
}

view Flags(status: Status, is_assumed: Bool, x: Int, y: Int) {
  if status != :settled {
    <Flag status={status} x={x - badge_room(is_assumed)} y={y}/>
  }
  if is_assumed {
    <g class="assumed" transform="translate({x} {y})">
      <path d="M-6.5 -6.5h13v13h-13Z"/>
      <text y="3.5">"A"</text>
    </g>
  }
}

view Flag(status: Status, x: Int, y: Int) {
  <circle class="disc" cx={x} cy={y} r="7"/>
  <text class="flag" x={x} y={y + 4}>
    if status == :open { "?" } else { "!" }
  </text>
}

view Connector(line: Line, route: List<Point>) {
  [first, second, ..] = route else return
  (last, before_last) = (route[route.size - 1], route[route.size - 2])
  points = route.map(point => "{point.x},{point.y}").join(" ")

  <Traceable
    concept={line.concept}
    class="connector ink-{line.concept.kind().name}"
    class.undecided={line.is_undecided}
    data-line="{wording.concept(line.from)} to {wording.concept(line.to)}"
  >
    <title>{wording.concept(line.concept)}</title>
    <polyline class="reach" points={points}/>
    <polyline class="wire" points={points}/>
    <LineEnd end={line.start} at={first} toward={second}/>
    <LineEnd end={line.end} at={last} toward={before_last}/>
    if not line.verb.is_empty() { <Verb line={line} route={route}/> }
  </Traceable>
}

// The symbols are drawn along the x axis, and then turned to face the way that the line leaves.
view LineEnd(end: End, at: Point, toward: Point) {
  heading = direction(at, toward)

  <g class="end {end.status.name} {heading.name}" transform="translate({at.x} {at.y})">
    <g transform="rotate({heading.degrees})">
      if end.is_several == true { <path class="several" d="M0 -6L11 0L0 6"/> }
      if end.is_several == false { <path class="single" d="M7 -6V6"/> }
      // A bar by itself would be read as "one", which nobody has said.
      if end.is_required == true and end.is_several is not none {
        <path class="required" d="M13 -6V6"/>
      }
      if end.is_required == false { <circle class="optional" cx="16" r="4"/> }
    </g>
    <text x={heading.label_x} y={heading.label_y} class.assumed={end.is_assumed}>
      if end.is_assumed { "{end.label} A" } else { {end.label} }
    </text>
  </g>
}

// The verb goes on the middle piece of the line, with an arrow for the way that it reads.
view Verb(line: Line, route: List<Point>) {
  (a, b) = (route[route.size / 2 - 1], route[route.size / 2])
  heading = if line.reads_from_start { direction(a, b) } else { direction(b, a) }

  <text class="verb" x={(a.x + b.x) / 2} y={(a.y + b.y) / 2 + if a.y == b.y { 17 } else { 4 }}>
    if heading == :left { "{heading.arrow} {line.verb}" } else { "{line.verb} {heading.arrow}" }
  </text>
}

table Direction | degrees: Int | arrow: Str | label_x: Int | label_y: Int {
  right         | 0            | "→"        | 5            | -9
  down          | 90           | "↓"        | 11           | 17
  left          | 180          | "←"        | -5           | -9
  up            | 270          | "↑"        | 11           | -9
}

fn direction(from: Point, to: Point) -> Direction {
  if to.x > from.x { return :right }
  if to.x < from.x { return :left }
  if to.y > from.y { :down } else { :up }
}
