// The child, her rope and her grandfather.
import ../rules/valley
import ../rules/vector { Vector }
import ./felt

pub type Pose = legs_in | legs_out | waving | umbrella

// She faces right, with the middle of the seat at `seat`.
pub view Child(seat: Vector, pose: Pose, tilt: F64 = 0.0) {
  <g
    class="child {pose.name}"
    transform="{felt.at(seat)} rotate({tilt.to_degrees().to_fixed(1)})"
    stroke={felt.ink}
    stroke-width="3"
  >
    if pose == :umbrella {
      <g class="brolly">
        <path d="M20 -24L12 -112" stroke-width="4"/>
        <path
          d="M-38 -76C-36 -126 58 -134 66 -86q-14 -9 -25 3q-14 -10 -26 2q-15 -9 -27 3q-14 -9 -26 2Z"
          fill={felt.red}
        />
        <path d="M-12 -96h1M12 -104h1M38 -100h1" stroke={felt.paper} stroke-width="9"/>
      </g>
    }
    <Limb d="M-17 2H18" color={felt.brown}/>
    if pose == :legs_out {
      <Limb d="M6 -6L33 -9M6 -5L31 2" color={felt.skin}/>
      <Limb d="M33 -9l4 -5M31 2l6 -3" color={felt.red}/>
    } else {
      <Limb d="M4 -5L13 -2L8 16M6 -6L20 -4L21 14" color={felt.skin}/>
      <Limb d="M8 16l5 3M21 14l6 1" color={felt.red}/>
    }
    if pose == :waving {
      <g class="wave"><Limb d="M-7 -26L-24 -32L-33 -52" color={felt.skin}/></g>
    }
    <path d="M-9 -33L-16 -3Q0 1 15 -5L2 -33Z" fill={felt.yellow}/>
    <Limb
      d={if pose == :umbrella { "M-1 -25L10 -20L19 -29" } else { "M-3 -25L7 -17L13 -25" }}
      color={felt.skin}
    />
    <path d="M-15 -52q-16 -12 -18 6q12 6 18 -6M9 -55q12 -16 19 0q-10 9 -19 0" fill="#7a3d1e"/>
    <circle cx="-3" cy="-46" r="15" fill={felt.skin}/>
    <path d="M-18 -45C-22 -66 12 -69 12 -50Q2 -50 -4 -56Q-8 -47 -18 -45Z" fill="#7a3d1e"/>
    <path d="M-5 -46v1M5 -46v1" stroke-width="3.4"/>
    <path d="M-5 -40q5 7 10 0Z" fill={felt.red} stroke-width="2"/>
  </g>
}

pub view Rope(points: [Vector]) {
  live path = felt.line(points)

  <path d={@path} stroke={felt.ink} stroke-width="8"/>
  <path class="rope" d={@path} stroke={felt.paper} stroke-width="4"/>
}

// He looks toward her, and holds out his arms by `stretch`, which goes from 0 to 1.
pub view Grandpa(chest: Vector, her: Vector, stretch: F64) {
  live facing = if her.x < chest.x { -1.0 } else { 1.0 }
  live toward_her = Vector((her.x - chest.x).abs(), her.y - chest.y - 8.0).with_length(42.0)
  live hand = Vector(20.0, 14.0).blend(Vector(0.0, -8.0) + @toward_her, stretch)
  live step = (chest.x / 9.0).sin() * 5.0

  <Ladder x={chest.x} top={chest.y + valley.clearance}/>
  <g
    class="grandpa"
    transform="{felt.at(chest)} scale({@facing} 1)"
    stroke={felt.ink}
    stroke-width="3"
  >
    <Limb d="M-9 26L{-11.0 + @step} 59M3 26L{5.0 - @step} 59" color={felt.purple} width={9.0}/>
    <Limb d="M{-13.0 + @step} 62h10M{3.0 - @step} 62h11" color={felt.brown}/>
    <g transform="rotate({stretch * 7.0} 0 30)">
      <path d="M-6 -22C-26 -16 -24 14 -19 31Q-2 36 14 30C18 8 14 -20 -6 -22Z" fill={felt.orange}/>
      <path d="M7 0h1M9 11h1M8 22h1" stroke-width="3.5"/>
      <circle cx="3" cy="-36" r="16" fill={felt.skin}/>
      <path
        d="M-13 -40q-7 6 -1 12q0 14 12 14q8 7 13 -1q10 -3 7 -14q-8 -3 -14 1q-10 0 -11 -12Z"
        fill={felt.paper}
        stroke-width="2.5"
      />
      <path d="M-14 -43C-16 -62 12 -62 17 -50L27 -46Z" fill={felt.green}/>
      <circle cx="10" cy="-38" r="5.5" fill={felt.paper} stroke-width="2"/>
      <path d="M11 -38h0.5M7 -23q4 3 7 -1" stroke-width="2.6"/>
    </g>
    <Limb
      d="M-2 -8Q{@hand.x * 0.3} {@hand.y * 0.5 + 8.0} {felt.pair(@hand)}"
      color={felt.orange}
      width={8.0}
    />
    <circle cx={@hand.x} cy={@hand.y} r="6" fill={felt.skin}/>
  </g>
}

view Ladder(x: F64, top: F64) {
  live height = valley.ground_y(x) - top
  live rungs = (@height / 24.0).to_int_clamped(0, 20)

  if @height > 6.0 {
    rails = [x - 19.0, x + 19.0].map(
      foot => "M{foot} {top + 4.0}V{max(valley.ground_y(foot), top) + 4.0}"
    )
    steps = List.filled_by(
      max(@rungs, 1),
      i => "M{x - 23.0} {top + 5.0 + F64(i) * 24.0}l46 {felt.jitter(i + 1) * 3.0}",
    )
    <g class="ladder" stroke={felt.ink}>
      <Limb d={rails.join("") + steps.join("")} color={felt.brown}/>
    </g>
  }
}

// A line of color with an inked edge.
view Limb(d: Str, color: Literal, width: F64 = 5.0) {
  <path d={d} stroke-width={width + 5.0}/>
  <path d={d} stroke={color} stroke-width={width}/>
}
