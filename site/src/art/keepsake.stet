// A finished drawing. It needs nothing from the page, so it can be saved as a file.
import ../rules/drawing { Drawing }
import ../rules/valley
import ./felt
import ./lettering { Words }
import ./marker { Strokes }
import ./people { Child, Grandpa, Rope }
import ./pieces { Pieces }
import ./scenery { Scenery }

// The paper has a margin at the bottom for her to write in.
const margin = 120.0
const bottom = valley.top + valley.height

pub view Keepsake(drawing: Drawing) {
  live is_on_moon = drawing.moon_turns > 0

  <svg
    class="keepsake"
    viewBox="{valley.left} {valley.top} {valley.width} {valley.height + margin}"
    role="img"
    aria-label={drawing.title()}
    fill="none"
    stroke-linecap="round"
    stroke-linejoin="round"
  >
    <rect
      x={valley.left}
      y={bottom - 10.0}
      width={valley.width}
      height={margin + 10.0}
      fill={felt.paper}
    />
    <Scenery/>
    <Strokes strokes={drawing.strokes}/>
    <Grandpa chest={drawing.chest} her={drawing.seat} stretch={1.0}/>
    <Rope points={drawing.rope}/>
    <Pieces sky={drawing.sky} awake={if @is_on_moon { [:moon] } else { [] }}/>
    <Child
      seat={drawing.seat}
      tilt={drawing.tilt}
      pose={if @is_on_moon { :waving } else { :legs_out }}
    />
    <g stroke={felt.red}><Words words={drawing.title()} x={0.0} y={bottom + 48.0} scale={4.2}/></g>
    <g stroke={felt.ink}><Words words="by Pip" x={-790.0} y={bottom + 64.0} scale={2.4}/></g>
  </svg>
}
