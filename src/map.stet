// Draws a ward and its plan as text, to be read in a terminal.
import ./plan { Leg, Plan }
import ./streets { Streets }
import ./ward { Ward }

// How far apart the corners are drawn, in characters.
const block_width = 17
const block_height = 5

type Canvas { lines: List<List<Char>> = [] }

fn Canvas.write(edit self, x: Size, y: Size, text: Str) {
  @lines.grow_to(y + 1, [])
  @lines[y].grow_to(x + text.char_count(), ' ')
  for offset, char in text.char_list() { @lines[y][x + offset] = char }
}

fn Canvas.text(self) -> Text {
  var text = ""
  for line in @lines {
    for char in line { text.push_char(char) }
    text.push('\n')
  }

  text
}

pub fn draw(ward: Ward, plan: Plan) -> Text {
  streets = ward.streets
  var canvas = Canvas {}
  for corner in 0..streets.columns * streets.rows {
    (x, y) = position(streets, corner)
    name = streets.corner_name(corner)
    canvas.write(x, y, if corner == streets.transfer_corner { "[{name}]" } else { " {name}" })
  }

  for cart, walk in plan.walks {
    for order, leg in walk { canvas.draw_leg(ward, leg, "{cart + 1}.{order + 1}") }
  }

  """
    {canvas.text()}
    [{streets.corner_name(streets.transfer_corner)}] is the transfer point. 2.3 is cart 2's third lane, and the arrow is the way it goes.

    """
}

fn position(streets: Streets, corner: Size) -> (Size, Size) {
  (corner % streets.columns * block_width, corner / streets.columns * block_height)
}

fn Canvas.draw_leg(edit self, ward: Ward, leg: Leg, label: Str) {
  lane = ward.streets.lanes[leg.lane]
  (x, y) = position(ward.streets, lane.from)
  detail = "{ward.lane_kinds[leg.lane]} {lane.metres}m"
  if lane.to == lane.from + 1 {
    @write(x + 4, y, "─".repeat(block_width - 4))
    @write(x + 7, y, " {label} ")
    if leg.is_backward { @write(x + 4, y, "<") } else { @write(x + block_width - 1, y, ">") }
    @write(x + 5, y + 1, detail)
  } else {
    @write(x + 1, y + 1, if leg.is_backward { "^" } else { "│" })
    @write(x + 1, y + 2, "│ {label}")
    @write(x + 1, y + 3, "│ {detail}")
    @write(x + 1, y + 4, if leg.is_backward { "│" } else { "v" })
  }
}
