// The moon and the stars. Each is drawn round the origin.
import ../rules/sky { Piece, Sky }
import ./felt

table color(piece: Piece) -> Literal {
  :moon        => felt.cream
  :pink_star   => felt.pink
  :orange_star => felt.orange
  :green_star  => felt.lime
}

// A piece sleeps until the rope is on it.
pub view Pieces(sky: Sky, awake: [Piece]) {
  <g stroke={felt.ink} stroke-width="3.5">
    <Anchor/>
    for piece in Piece.all {
      <g class="piece {piece.name}" transform={felt.at(sky.place(piece))}>
        if piece == :moon {
          <Moon/>
        } else {
          <path d={felt.star(31.0, Int(piece) * 17)} fill={color(piece)}/>
        }
        <Face scale={if piece == :moon { 1.0 } else { 0.6 }} is_awake={awake.has(piece)}/>
      </g>
    }
  </g>
}

view Anchor() {
  <path
    d="M-44 -52l-13 -16M44 -52l13 -16M-64 18l-19 6M64 18l19 6"
    stroke={felt.yellow}
    stroke-width="6"
  />
  <path d={felt.star(56.0, 3)} fill={felt.yellow}/>
  <g transform="translate(0 -4)"><Face scale={0.95} is_awake={true}/></g>
  <path d="M0 31c-22 -12 -22 16 0 0c22 -12 22 16 0 0" stroke-width="8"/>
  <path d="M0 31c-22 -12 -22 16 0 0c22 -12 22 16 0 0" stroke={felt.paper}/>
}

view Moon() {
  <g stroke={felt.cream}>
    <path d="M2 -40C56 -40 54 41 0 41S-56 -38 -4 -42" stroke-width="18" stroke-opacity="0.3"/>
    <circle
      r="60"
      stroke-width="13"
      stroke-opacity="0.8"
      stroke-linecap="butt"
      stroke-dasharray="4.5 22.43"
    />
  </g>
  <path d="M0 -32C43 -33 43 33 0 32S-43 -31 3 -32" fill={felt.cream}/>
  <path d="M-13 -20h2M15 -17h1M3 24h1" stroke={felt.yellow} stroke-width="9"/>
}

view Face(scale: F64, is_awake: Bool) {
  <g transform="scale({scale})" stroke-width="3.2">
    <path d="M-18 7h1M17 7h1" stroke={felt.red} stroke-opacity="0.35" stroke-width="9"/>
    if is_awake {
      <path d="M-10 -5v2M10 -5v2" stroke-width="5.5"/>
      <path d="M-8 8q8 10 16 0"/>
    } else {
      <path d="M-16 -4q5 6 11 0M5 -4q6 6 11 0M-4 11q4 3 8 0"/>
    }
  </g>
}
