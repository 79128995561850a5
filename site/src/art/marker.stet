// Her path, in thick marker.
import ../rules/trail { Pen, Stroke }
import ./felt

table color(pen: Pen) -> Literal {
  :purple    => felt.purple
  :turquoise => felt.turquoise
  :lime      => felt.lime
  :yellow    => felt.yellow
  :orange    => felt.orange
  :pink      => felt.pink
  :dotted    => felt.paper
}

pub view Strokes(strokes: [Stroke]) {
  for i, stroke in strokes key i { <Marker stroke={stroke}/> }
}

// A dry nib leaves streaks along the line, and the ink pools where the pen was put down.
pub view Marker(stroke: Stroke) {
  live path = felt.line(stroke.points)

  first = stroke.points.first() else return

  <g stroke={color(stroke.pen)}>
    if stroke.pen == :dotted {
      <path
        class="trail dotted"
        d={@path}
        stroke-width="8"
        stroke-dasharray="1 19"
        stroke-opacity="0.85"
      />
    } else {
      <path class="trail {stroke.pen.name}" d={@path} stroke-width="17" stroke-opacity="0.88"/>
      <path d="M{felt.pair(first)}h0.1" stroke-width="20"/>
      <path
        d={@path}
        transform="translate(-2 -3)"
        stroke="#fff"
        stroke-width="3"
        stroke-opacity="0.55"
        stroke-dasharray="64 13 9 41 110 27 3 58"
      />
      <path
        d={@path}
        transform="translate(2 3)"
        stroke={felt.ink}
        stroke-width="2"
        stroke-opacity="0.16"
        stroke-dasharray="31 47 140 19 72 33"
      />
    }
  </g>
}
