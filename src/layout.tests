// Measures the finished pipes, and compares them with the routes.
import ./traced { Traced, times_inside }
import ./worlds

data Area { left: Int, right: Int, top: Int, bottom: Int }

fn Area.meets(self, other: Area) -> Bool {
  @left < other.right and other.left < @right and @top < other.bottom and other.top < @bottom
}

fn Run.area(self, thickness: Int) -> Area {
  Area {
    left: min(@from_x, @to_x),
    right: max(@from_x, @to_x),
    top: @y - thickness / 2,
    bottom: @y + thickness / 2,
  }
}

fn Jog.area(self, thickness: Int) -> Area {
  Area {
    left: @x - thickness / 2,
    right: @x + thickness / 2,
    top: min(@from_y, @to_y),
    bottom: max(@from_y, @to_y),
  }
}

const label_width = 50

fn laid_out(seed: u64, style: worlds.Style) -> (List<Tunnel>, Layout) {
  resolved = Traced(worlds.tangle(seed, style))
  network = resolved.network
  plan = plumbing.plan(resolved.shown())
  rooms = network.tunnels.map(_ => Room { start: label_width, end: label_width, along: 70 })
  (network.tunnels, place(network.tunnels, plan, rooms, plan.hosts.map(_ => 30)))
}

fn Layout.column_at(self, x: Int) -> Column {
  @columns.first_where(column => column.x < x < column.x + column.width) else panic("it's in a gap")
}

// The host where a tunnel's route ends.
fn last_host(routes: [Tunnel], at: Int) -> HostId? {
  if routes[at].second is some(second) { last_host(routes, second) } else { routes[at].hop.to }
}

test "each pipe is one unbroken line, from its first host to its last" (seed: u64) {
  (routes, layout) = laid_out(seed, each(worlds.Style.all))
  for at, pipe in layout.pipes {
    expect layout.column_at(pipe.start.x).host == routes[at].start
    expect layout.column_at(pipe.end.x).host == last_host(routes, at)

    runs = pipe.runs()
    expect runs[0].y == pipe.start.y and runs[0].heading == pipe.start.side
    for run in runs {
      expect (run.to_x - run.from_x).sign() == run.heading.sign
      expect pipe.thickness / 2 < run.y < layout.height - pipe.thickness / 2
    }

    for index, jog in pipe.jogs {
      expect runs[index + 1].y == jog.to_y and runs[index + 1].heading == jog.leaves
      expect jog.first_radius + jog.second_radius <= (jog.to_y - jog.from_y).abs()
      expect min(jog.first_radius, jog.second_radius) > pipe.thickness / 2
      expect 0 < jog.x - pipe.thickness / 2 and jog.x + pipe.thickness / 2 < layout.width
    }
  }
}

test "a pipe is inside another just as often as its route is, and always fits" (seed: u64) {
  (routes, layout) = laid_out(seed, each(worlds.Style.all))
  for outer, carrier in layout.pipes {
    for inner in outer..layout.pipes.size {
      pipe = layout.pipes[inner]
      wall = if inner == outer { 0 } else { clearance }
      expected = times_inside(routes, inner, outer)
      for run in carrier.runs() {
        around = run.area(carrier.thickness)
        inside =
          pipe.runs().map(each => each.area(pipe.thickness)).filter(area => area.meets(around))
        expect inside.size == expected
        expect inside.all(
          area => around.top + wall <= area.top and area.bottom <= around.bottom - wall
        )
      }

      for jog in carrier.jogs {
        around = jog.area(carrier.thickness)
        inside = pipe.jogs.filter(each => each.area(pipe.thickness).meets(around))
        expect inside.size == expected
        for each in inside {
          area = each.area(pipe.thickness)
          expect around.left + wall <= area.left and area.right <= around.right - wall
          expect Set.of(each.corner_centers()) == Set.of(jog.corner_centers())
        }
      }
    }
  }
}

fn Jog.corner_centers(self) -> List<(Int, Int)> {
  [
    (@x - @enters.sign * @first_radius, @from_y + @down() * @first_radius),
    (@x + @leaves.sign * @second_radius, @to_y - @down() * @second_radius),
  ]
}

test "a pipe enters and leaves a carrier only by its mouths" (seed: u64) {
  (routes, layout) = laid_out(seed, each(worlds.Style.all))
  for outer, carrier in layout.pipes {
    for inner in outer + 1..layout.pipes.size {
      pipe = layout.pipes[inner]
      for mouth in [carrier.start, carrier.end] {
        opening = Area {
          left: mouth.x - 1,
          right: mouth.x + 1,
          top: mouth.y - carrier.thickness / 2,
          bottom: mouth.y + carrier.thickness / 2,
        }

        passing = pipe.runs()
          .map(run => run.area(pipe.thickness))
          .count(area => area.meets(opening) and area.left < mouth.x < area.right)
        expect passing == times_inside(routes, inner, outer)
      }
    }
  }
}
