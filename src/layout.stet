// Gives the columns their widths, and each pipe its whole center line, in pixels.
import ./address { HostId }
import ./columns { Heading }
import ./lanes { clearance }
import ./plumbing { Course, Mouth, Plumbing, Turn }
import ./routing { Tunnel }

const padding = 10
const min_gap = 40

// The widths of a pipe's labels: beyond each mouth, and on it in the first gap that it enters.
pub data Room { start: Int, end: Int, along: Int }

// The gap is to the column's right, and is the part of the space there that's kept for labels.
pub data Column { host: HostId?, x: Int, width: Int, gap: Int }

pub data End { x: Int, y: Int, side: Heading }

// A vertical stretch between two rounded corners. Pipes that are inside one another there have the
// same `bundle`.
pub data Jog {
  bundle: Int,
  x: Int,
  from_y: Int,
  to_y: Int,
  enters: Heading,
  leaves: Heading,
  first_radius: Int,
  second_radius: Int,
}

pub data Pipe { thickness: Int, start: End, jogs: List<Jog>, end: End, label_column: Int }
pub data Layout { columns: List<Column>, pipes: List<Pipe>, width: Int, height: Int }

pub fn Jog.down(self) -> Int { (@to_y - @from_y).sign() }

// The same jog for a lane that's this far to the right of someone travelling along it.
fn Jog.shifted(self, rightward: Int) -> Jog {
  Jog {
    ..self,
    x: @x - rightward * @down(),
    from_y: @from_y + rightward * @enters.sign,
    to_y: @to_y + rightward * @leaves.sign,
    first_radius: @first_radius - rightward * @enters.sign * @down(),
    second_radius: @second_radius + rightward * @leaves.sign * @down(),
  }
}

fn Jog.reversed(self) -> Jog {
  Jog {
    ..self,
    from_y: @to_y,
    to_y: @from_y,
    enters: @leaves.reversed(),
    leaves: @enters.reversed(),
    first_radius: @second_radius,
    second_radius: @first_radius,
  }
}

// The space that a turn takes in the middle of a column.
data Slot { top: Int, bottom: Int, right: Int }

// What a column has to make room for, from left to right.
data Needs {
  left: Int = 0,
  slots: List<Slot> = [],
  right: Int = 0,
  gap: Int = 0,
  beside: Int = 0,  // for turns in the gap
}

fn Needs.add_mouth(edit self, mouth: Mouth, label_width: Int) {
  edit side = if mouth.side == :left { @left } else { @right }
  side = max(side, mouth.inset + label_width + padding)
}

// Returns how far the turn's center line is from the left of its track.
fn Needs.add_turn(edit self, turn: Turn, thickness: Int) -> Int {
  width = thickness + 2 * padding
  if turn.track is :beside(_) {
    @beside = max(@beside, width)
    return width / 2
  }

  top = min(turn.from_y, turn.to_y) - thickness / 2
  bottom = max(turn.from_y, turn.to_y) + thickness / 2
  left = @slots
      .filter(slot => slot.top < bottom and top < slot.bottom)
      .map(slot => slot.right)
      .max()
    else 0
  @slots.push(Slot { top, bottom, right: left + width })
  left + width / 2
}

// With no turns between them, the two sides' labels can share space, since no row has both.
fn Needs.width(self) -> Int {
  tracks = @slots.map(slot => slot.right).max() else return max(@left, @right)
  @left + tracks + @right
}

fn label_column(course: Course) -> Int {
  if course.start.side == :right { course.start.column } else { course.start.column - 1 }
}

// `rooms` has an entry for each tunnel, and `min_widths` for each column.
pub fn place(routes: [Tunnel], plan: Plumbing, rooms: [Room], min_widths: [Int]) -> Layout {
  var needs = List.filled(plan.hosts.size, Needs {}), turn_offsets = List<List<Int>>()
  for at, course in plan.courses {
    needs[course.start.column].add_mouth(course.start, rooms[at].start)
    needs[course.end.column].add_mouth(course.end, rooms[at].end)
    edit gap = needs[label_column(course)].gap
    gap = max(gap, rooms[at].along + 2 * padding)
    turn_offsets.push(course.turns.map(turn => {
      (:within(column) | :beside(column)) = turn.track
      needs[column].add_turn(turn, course.fit.thickness)
    }))
  }

  var placed = List<Column>(), x = 0
  for at, host in plan.hosts {
    width = max(needs[at].width(), min_widths[at])
    gap = if at + 1 < plan.hosts.size { max(needs[at].gap, min_gap) } else { needs[at].gap }
    placed.push(Column { host, x, width, gap })
    x += width + gap + needs[at].beside
  }

  var pipes = List<Pipe>(), bundles = 0
  for at, course in plan.courses {
    var own = List<Jog>()
    for index, turn in course.turns {
      track_x = match turn.track {
        :within(column) => placed[column].x + needs[column].left
        :beside(column) => placed[column].x + placed[column].width + placed[column].gap
      }

      own.push(jog_of(turn, bundles, track_x + turn_offsets[at][index], course.fit.thickness))
      bundles += 1
    }

    pipes.push(Pipe {
      thickness: course.fit.thickness,
      start: end_of(course.start, placed),
      jogs: with_carriers(routes[at], course, own, plan.courses, pipes),
      end: end_of(course.end, placed),
      label_column: label_column(course),
    })
  }

  Layout { columns: placed, pipes, width: x, height: plan.height }
}

fn end_of(mouth: Mouth, placed: [Column]) -> End {
  column = placed[mouth.column]
  x = if mouth.side == :left {
    column.x + mouth.inset
  } else {
    column.x + column.width - mouth.inset
  }

  End { x, y: mouth.y, side: mouth.side }
}

// Two lanes are at least `clearance` apart, so there's always room for both corners.
fn jog_of(turn: Turn, bundle: Int, x: Int, thickness: Int) -> Jog {
  radius = (thickness + clearance) / 2
  Jog {
    bundle,
    x,
    from_y: turn.from_y,
    to_y: turn.to_y,
    enters: turn.enters,
    leaves: turn.leaves,
    first_radius: radius,
    second_radius: radius,
  }
}

// A pipe bends wherever its carriers do, as well as where it turns by itself.
fn with_carriers(
  tunnel: Tunnel,
  course: Course,
  own: [Jog],
  courses: [Course],
  pipes: [Pipe],
) -> List<Jog> {
  var jogs = List<Jog>()
  if tunnel.first is some(first) {
    jogs = lane_jogs(pipes[first], courses[first].rightward(course.fit.in_first))
    if tunnel.is_backward { jogs = jogs.reversed().map(jog => jog.reversed()) }
  }

  jogs.extend(own)
  if tunnel.second is some(second) {
    jogs.append(lane_jogs(pipes[second], courses[second].rightward(course.fit.in_second)))
  }

  jogs
}

fn lane_jogs(carrier: Pipe, rightward: Int) -> List<Jog> {
  carrier.jogs.map(jog => jog.shifted(rightward))
}

// A horizontal stretch of a pipe's center line, from corner to corner.
pub data Run { from_x: Int, to_x: Int, y: Int, heading: Heading }

pub fn Pipe.runs(self) -> List<Run> {
  var runs = List<Run>(), x = @start.x
  for jog in @jogs {
    runs.push(Run { from_x: x, to_x: jog.x, y: jog.from_y, heading: jog.enters })
    x = jog.x
  }

  runs.push(Run { from_x: x, to_x: @end.x, y: @end.y, heading: @end.side.reversed() })
  runs
}
