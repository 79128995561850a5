// Hints and plans, chalked on the sky. They aren't part of the finished drawing.
import ../rules/area { Area }
import ../rules/forecast { Forecast }
import ../rules/grandpa
import ../rules/hints { Zone, zone_half_width }
import ../rules/ride { Plan, Ride }
import ../rules/sizes
import ../rules/sky { Piece, Sky }
import ../rules/valley
import ../rules/vector { Vector }
import ./felt
import ./lettering { Words }
import ./pieces

// `planned_moon` is where the moon's outline is, while time is stopped.
pub view Hints(go: Ride, planned_moon: Vector?) {
  live zone = hints.moon_zone(go.swing)
  live sweep = valley.arc_y(go.swing.length, go.swing.reach_y()) + 40.0
  live spot = hints.best_spot(go)

  <g class="hints" stroke={felt.paper} stroke-width="4">
    if go.phase == :waiting and go.swing.sky == Sky {} {
      <Words words="and me!" x={600.0} y={78.0} scale={1.9}/>
      <path d="M580 46Q560 -8 484 -10m18 -13l-18 13l16 15"/>
      <Words words="drag us" x={-450.0} y={96.0} scale={1.9}/>
      <path d="M-452 64q-8 -36 6 -68m-17 11l17 -11l6 19"/>
    }
    if go.phase == :swinging {
      <g class="reach" transform={felt.at(Vector(0.0, go.swing.reach_y()))} stroke-opacity="0.5">
        <path
          d="M{-@sweep} 0H{@sweep}"
          stroke-width="3"
          stroke-dasharray="14 20"
          stroke-dashoffset={-@sweep}
        />
        <Words words="she can reach" x={180.0} y={-20.0} scale={1.3}/>
      </g>
      if @zone is some(zone) {
        <MoonBox zone={zone} moon={go.swing.sky.place(:moon)} planned_moon={planned_moon}/>
      }
      if (@spot - go.grandpa.spot).abs() > 70 {
        <g class="best-spot" transform={felt.at(grandpa.chest(@spot, go.swing.length))}>
          <Words words="Grandpa\nhere" x={0.0} y={-168.0} scale={1.5}/>
          <path class="beckon" d="M0 -130v44m-13 -15l13 15l13 -16"/>
        </g>
      }
    }
  </g>
}

pub view DottedLine(go: Ride, plan: Plan) {
  live ahead = Forecast(go, plan)
  live path = felt.line(@ahead.seats)

  <g stroke-dasharray="0.1 17">
    <path d={@path} stroke={felt.ink} stroke-width="13" stroke-opacity="0.75"/>
    <path class="forecast" d={@path} stroke={felt.paper} stroke-width="7.5"/>
  </g>
  if @ahead.takes_hold and @ahead.seats.last() is some(end) {
    <path
      class="takes-hold"
      d={felt.star(22.0, 5)}
      transform={felt.at(end)}
      fill={felt.paper}
      stroke={felt.ink}
      stroke-width="3.5"
    />
  }
}

// Where things are to go, for those that aren't there yet.
pub view Outlines(go: Ride, plan: Plan) {
  for piece in Piece.all {
    place = plan.sky.place(piece)
    if place == go.swing.sky.place(piece) { continue }
    <g class="outline for-{piece.name}" transform={felt.at(place)}>
      <Outline
        d={if piece == :moon { moon_outline } else { felt.star(33.0, Int(piece) * 17) }}
        color={pieces.color(piece)}
      />
    </g>
  }
  if plan.spot != go.grandpa.spot {
    <g class="outline for-grandpa" transform={felt.at(grandpa.chest(plan.spot, plan.length))}>
      <Outline d={grandpa_outline} color={felt.paper}/>
    </g>
  }
}

const moon_outline = "M0 -35C47 -36 47 36 0 35S-47 -34 3 -35M8 -32C-18 -16 -16 26 16 28"

const grandpa_outline =
  "M-8 -22C-34 -64 34 -64 8 -22Q26 -14 20 30L14 64H4L0 34L-4 64H-14L-20 30Q-26 -14 -8 -22Z"

// The dark edge lets it show on her marker too.
view Outline(d: Str, color: Literal) {
  <path d={d} stroke={felt.ink} stroke-width="11" stroke-opacity="0.5"/>
  <path d={d} stroke={color} stroke-width="5" stroke-dasharray="17 8"/>
}

const label = lettering.write("moon here")
const label_scale = 1.6

view MoonBox(zone: Zone, moon: Vector, planned_moon: Vector?) {
  live middle = Vector(0.0, zone.top - 28.0)
  live written_on = Area.around(@middle, Vector(label.width, label.height) * (label_scale / 2.0))
  live is_covered = @written_on.distance_to(moon) < sizes.moon_radius
    or (planned_moon is some(place) and @written_on.distance_to(place) < sizes.moon_outline_radius)

  <rect
    class="zone"
    x={-zone_half_width}
    y={zone.top}
    width={zone_half_width * 2.0}
    height={zone.bottom - zone.top}
    rx="18"
    fill={felt.paper}
    fill-opacity="0.16"
    stroke-width="5"
    stroke-dasharray="2 12"
  />
  if not @is_covered {
    <path
      class="moon-here"
      d={label.path}
      transform="{felt.at(@middle)} scale({label_scale})"
      stroke-width="2"
    />
  }
  if zone.top < zone.twice_above {
    <path d="M{-zone_half_width} {zone.twice_above}H{zone_half_width + 170.0}" stroke-width="3"/>
    <Words words="twice!" x={zone_half_width + 122.0} y={zone.twice_above - 18.0} scale={1.3}/>
  }
}
