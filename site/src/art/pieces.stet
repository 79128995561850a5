// The moon and the stars. Each is drawn round the origin.
import ../rules/sky { Piece, Sky }
import ./felt

pub table color(piece: Piece) -> Literal {
  :moon        => felt.cream
  :pink_star   => felt.pink
  :orange_star => felt.orange
  :green_star  => felt.lime
}

// A piece sleeps until the rope is on it.
pub view Pieces(sky: Sky, awake: [Piece]) {
  <g stroke={felt.ink} stroke-width="3.5">
    <Anchor/>
    for piece in Piece.all {
      <g class="piece {piece.name}" transform={felt.at(sky.place(piece))}>
        if piece == :moon {
          <g transform="scale(0.94)"><Moon/></g>
        } else {
          <path d={felt.star(31.0, Int(piece) * 17)} fill={color(piece)}/>
        }
        <Face scale={if piece == :moon { 1.0 } else { 0.6 }} is_awake={awake.has(piece)}/>
      </g>
    }
  </g>
}

view Anchor() {
  <path
    d="M-44 -52l-13 -16M44 -52l13 -16M-64 18l-19 6M64 18l19 6"
    stroke={felt.yellow}
    stroke-width="6"
  />
  <path d={felt.star(56.0, 3)} fill={felt.yellow}/>
  <g transform="translate(0 -4)"><Face scale={0.95} is_awake={true}/></g>
}

view Moon() {
  <path
    d="M2 -44C60 -44 58 45 0 45S-60 -42 -4 -46"
    stroke="#9fb4ff"
    stroke-width="20"
    stroke-opacity="0.4"
  />
  <path d="M-54 -30A62 62 0 0 1 -18 -60M60 18A62 62 0 0 1 22 59" stroke="#9fb4ff" stroke-width="5"/>
  <circle r="35" fill={felt.paper} stroke="none"/>
  <path d="M12 -33A35 35 0 1 0 22 27C-22 34 -30 -18 12 -33Z" fill={felt.yellow} stroke="none"/>
  <path d="M0 -35C47 -36 47 36 0 35S-47 -34 3 -35"/>
  <path d="M16 -20h1M26 -10h0.1" stroke-opacity="0.15" stroke-width="7"/>
}

view Face(scale: F64, is_awake: Bool) {
  <g transform="scale({scale})" stroke-width="3.2">
    <path d="M-18 7h1M17 7h1" stroke={felt.red} stroke-opacity="0.35" stroke-width="9"/>
    if is_awake {
      <path d="M-10 -5v2M10 -5v2" stroke-width="5.5"/>
      <path d="M-8 8q8 10 16 0"/>
    } else {
      <path d="M-16 -4q5 6 11 0M5 -4q6 6 11 0M-4 11q4 3 8 0"/>
    }
  </g>
}
