// Sizes each pipe around those that it carries. All sizes are in pixels, and are even.
import ./view { View }

// Every pipe has a strip along one wall for its own labels, and its contents lie beside that.
pub const strip = 24
pub const clearance = 10

// Viewers keep coordinates as 32-bit floats, which can't tell pixels apart above this. A tunnel
// that passes through a carrier twice takes two lanes, so a short list can reach it by doubling.
const max_thickness = 1 << 24

pub type Thickness = Int where strip <= it <= max_thickness
pub data TooThick {}

// A pipe seen end-on. `tops` has each content's distance from the wall that has the strip.
data Section { thickness: Thickness, tops: List<Int> }

fn pack(contents: [Thickness]) -> Section {
  spec needed = strip + contents.sum() + clearance * contents.size
  claim if needed > max_thickness {
    fails
  } else {
    succeeds and result.thickness == needed and result.tops.size == contents.size
  }

  // Each content is clear of the strip, of the far wall and of every other content.
  claim if succeeds {
    every at, top in result.tops {
      strip <= top
        and top + contents[at] + clearance <= result.thickness
        and every later in at + 1..contents.size {
          top + contents[at] + clearance <= result.tops[later]
        }
    }
  }

  var tops = List<Int>(), used = strip
  for thickness in contents {
    tops.push(used)
    used += thickness + clearance
  }

  Section { thickness: Thickness.of(used) else fail TooThick {}, tops }
}

// A pipe's thickness, and how far its center is from each carrier's, away from that one's strip.
pub data Fit { thickness: Thickness = strip, in_first: Int = 0, in_second: Int = 0 }

data Rider { tunnel: Size, is_first: Bool }

pub fn fit_all(shown: View) -> List<Fit> {
  routes = shown.tunnels
  var riders = List.filled(routes.size, List<Rider>())
  for at, tunnel in routes {
    if tunnel.first is some(first) { riders[first].push(Rider { tunnel: at, is_first: true }) }
    if tunnel.second is some(second) { riders[second].push(Rider { tunnel: at, is_first: false }) }
  }

  var fits = List.filled(routes.size, Fit {})
  for carrier in reverse 0..routes.size {
    contents = riders[carrier].sorted_by(rider => shown.network.line(routes[rider.tunnel]))
    section = pack(contents.map(rider => fits[rider.tunnel].thickness))
    fits[carrier].thickness = section.thickness
    for at, rider in contents {
      edit fit = fits[rider.tunnel]
      offset = section.tops[at] + fit.thickness / 2 - section.thickness / 2
      if rider.is_first { fit.in_first = offset } else { fit.in_second = offset }
    }
  }

  fits
}
