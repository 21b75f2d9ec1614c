// Decides where each pipe starts, turns and ends: at which height, and in which host's column.
//
// A pipe's open end is a mouth, just inside one side of a column and facing its middle. Beyond a
// mouth, the pipe's height is its own right across the picture, and is shared out only among its
// contents. So a pipe that leaves its carrier can always go straight on, and two mouths in one
// column can always be joined by a turn in its middle.
import ./address { HostId }
import ./columns { Heading }
import ./lanes { Fit }
import ./routing { Tunnel }
import ./view { View }

const row_gap = 28
const first_inset = 12

// A pipe sticks out this far from its carrier's mouth.
const inset_step = 10

pub data Mouth {
  column: Int,
  side: Heading,  // the side of the column by which the pipe leaves it
  inset: Int = first_inset,
  y: Int,
}

// The middle of a column, or the gap to its right.
pub type Track = within(Int) | beside(Int)

// A change of height, which may also reverse the pipe.
pub data Turn { track: Track, from_y: Int, to_y: Int, enters: Heading, leaves: Heading }

// `turns` has only those that the tunnel makes alone, and not those of its carriers.
pub data Course { fit: Fit, start: Mouth, turns: List<Turn>, end: Mouth }

pub data Plumbing {
  hosts: List<HostId?>,  // each column's, and none for where sessions that never open point
  courses: List<Course>,
  height: Int,
}

// How far a lane is to the right of someone who travels along this pipe. The pipe is turned so that
// it sets out with its strip on top.
pub fn Course.rightward(self, offset: Int) -> Int { offset * @start.side.sign }

fn Course.lane_start(self, offset: Int) -> Mouth {
  Mouth { ..@start, inset: @start.inset + inset_step, y: @start.y + offset }
}

fn Course.lane_end(self, offset: Int) -> Mouth {
  y = @end.y - @rightward(offset) * @end.side.sign
  Mouth { ..@end, inset: @end.inset + inset_step, y }
}

type Planner { column_of: Map<HostId?, Int>, courses: Map<Int, Course> = Map(), bottom: Int = 0 }

pub fn plan(shown: View) -> Plumbing {
  routes = shown.tunnels
  fits = lanes.fit_all(shown)
  var hosts = List<HostId?>()
  for host in columns.order_hosts(shown.network.listed.hosts.size, routes) { hosts.push(host) }
  if routes.any(tunnel => tunnel.hop.to is none) { hosts.push(none) }

  var planner = Planner { column_of: Map() }
  for column, host in hosts { planner.column_of[host] = column }

  // A family's rows are kept together, so that its turns cross few other pipes.
  for family in columns.families(routes) {
    for at in family.map(member => member.0).sorted() {
      course = planner.lay(routes[at], fits[at])
      planner.courses[at] = course
    }
  }

  courses = List.filled_by(routes.size, at => planner.courses[at])
  Plumbing { hosts, courses, height: planner.bottom + row_gap }
}

// Returns the height of the new row's center.
fn Planner.new_row(edit self, fit: Fit) -> Int {
  @bottom += row_gap + fit.thickness
  @bottom - fit.thickness / 2
}

// A tunnel's lane at the two mouths of a carrier, in the order that it passes them.
data Ride { entry: Mouth, exit: Mouth }

fn Planner.ride(self, carrier: Size, offset: Int, is_backward: Bool) -> Ride {
  course = @courses[carrier]
  (start, end) = (course.lane_start(offset), course.lane_end(offset))
  if is_backward { Ride { entry: end, exit: start } } else { Ride { entry: start, exit: end } }
}

fn Planner.lay(edit self, tunnel: Tunnel, fit: Fit) -> Course {
  first = tunnel.first.map(carrier => @ride(carrier, fit.in_first, tunnel.is_backward))
  second = tunnel.second.map(carrier => @ride(carrier, fit.in_second, false))
  (from, to) = (@column_of[tunnel.hop.from], @column_of[tunnel.hop.to])
  hop = if from == to {
    @lay_in_place(fit, from, first?.exit, second?.entry)
  } else {
    @lay_across(fit, from, to, first?.exit, second?.entry)
  }

  Course { ..hop, start: first?.entry else hop.start, end: second?.exit else hop.end }
}

// Lays a hop that stays on one machine. It comes out of `exit` and goes into `entry`, if it has
// them.
fn Planner.lay_in_place(edit self, fit: Fit, column: Int, exit: Mouth?, entry: Mouth?) -> Course {
  match (exit, entry) {
    (some(mouth), none) | (none, some(mouth)) => Course { fit, start: mouth, turns: [], end: mouth }
    (some(start), some(end)) => {
      turn = Turn {
        track: :within(column),
        from_y: start.y,
        to_y: end.y,
        enters: start.side.reversed(),
        leaves: end.side,
      }

      Course { fit, start, turns: [turn], end }
    }

    // A session to its own machine goes out and comes back.
    (none, none) => {
      start = Mouth { column, side: :right, y: @new_row(fit) }
      end = Mouth { column, side: :right, y: @new_row(fit) }
      turn = Turn {
        track: :beside(column),
        from_y: start.y,
        to_y: end.y,
        enters: :right,
        leaves: :left,
      }

      Course { fit, start, turns: [turn], end }
    }
  }
}

// Lays a hop between two machines. It runs straight on from a carrier's mouth if one faces the
// right way, and otherwise gets a row to itself.
fn Planner.lay_across(
  edit self,
  fit: Fit,
  from: Int,
  to: Int,
  exit: Mouth?,
  entry: Mouth?,
) -> Course {
  heading: Heading = if to > from { :right } else { :left }
  y = if exit is some(mouth) and mouth.side != heading {
    mouth.y
  } else if entry is some(mouth) and mouth.side == heading {
    mouth.y
  } else {
    @new_row(fit)
  }

  var turns = List<Turn>()
  if exit is some(mouth) and mouth.y != y {
    enters = mouth.side.reversed()
    turns.push(Turn { track: :within(from), from_y: mouth.y, to_y: y, enters, leaves: heading })
  }

  if entry is some(mouth) and mouth.y != y {
    turns.push(Turn {
      track: :within(to),
      from_y: y,
      to_y: mouth.y,
      enters: heading,
      leaves: mouth.side,
    })
  }

  start = Mouth { column: from, side: heading, y }
  Course { fit, start, turns, end: Mouth { column: to, side: heading.reversed(), y } }
}
