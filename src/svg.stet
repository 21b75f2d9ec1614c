// Text and colors, for the modules that draw.
import markup
import unicode

pub data Paint { strong: Str, pale: Str }

pub const ink = "#1e293b"
pub const faint_ink = "#5b677a"
pub const rule = "#dde3ec"
pub const paper = "#ffffff"

pub const gray = Paint { strong: "#64748b", pale: "#f8fafc" }
pub const red = Paint { strong: "#c81e1e", pale: "#ffeded" }
pub const orange = Paint { strong: "#b45309", pale: "#ffedc7" }

// Sessions take these in turn from the outside in, so that one stands out from the next.
pub const session_grays = [
  Paint { strong: "#334155", pale: "#aebacb" },
  Paint { strong: "#475569", pale: "#dbe1ea" },
  Paint { strong: "#475569", pale: "#c4cdda" },
]

pub const session_reds = [
  Paint { strong: "#991b1b", pale: "#f39b9b" },
  Paint { strong: "#b91c1c", pale: "#fbcfcf" },
  Paint { strong: "#b91c1c", pale: "#f7b5b5" },
]

// Red and orange are kept for trouble.
pub const host_paints = [
  Paint { strong: "#1d4ed8", pale: "#d3e3fe" },
  Paint { strong: "#0f766e", pale: "#bff0e6" },
  Paint { strong: "#7e22ce", pale: "#ead7fe" },
  Paint { strong: "#4d7c0f", pale: "#dcf2b4" },
  Paint { strong: "#766500", pale: "#f6efad" },
  Paint { strong: "#036a9c", pale: "#c2eafc" },
  Paint { strong: "#a21c7e", pale: "#fad3ef" },
]

pub const font = "DejaVu Sans Mono, Menlo, Consolas, Liberation Mono, monospace"
pub const font_size = 12

// A character of these fonts is at most 0.61 of their size wide.
pub fn width(words: Str, size: Int = font_size) -> Int {
  (unicode.display_width(words) * size * 61).ceil_div(100)
}

pub type Anchor = start | middle | end

// `y` is the middle of the line.
pub fn text(
  x: Int,
  y: Int,
  words: Str,
  color: Str,
  anchor: Anchor = :start,
  is_bold: Bool = false,
) -> Html {
  weight = if is_bold { "bold" } else { "normal" }
  "<text x='{x}' y='{y + 4}' fill='{color}' text-anchor='{anchor.name}' font-weight='{weight}'>{words}</text>\n"
}

pub fn box(x: Int, y: Int, wide: Int, high: Int, radius: Int, color: Str) -> Html {
  "<rect x='{x}' y='{y}' width='{wide}' height='{high}' rx='{radius}' fill='{color}'/>\n"
}

// A part of the picture, drawn with its top left corner at the origin.
pub data Panel { width: Int, height: Int, body: Html }

// Returns a whole file, with the panels one above another.
pub fn document(title: Str, panels: [Panel]) -> Text {
  margin = 24
  var body = List<Html>(), y = margin, widest = 0
  for panel in panels {
    body.push("<g transform='translate({margin} {y})'>\n{panel.body}</g>\n")
    y += panel.height + margin
    widest = max(widest, panel.width)
  }

  x = widest + 2 * margin
  file: Html = """
    <svg xmlns="http://www.w3.org/2000/svg" width="{x}" height="{y}" viewBox="0 0 {x} {y}" font-family="{font}" font-size="{font_size}">
    <title>{title}</title>
    {box(0, 0, x, y, 0, paper)}{body}</svg>

    """
  file.xml()
}
