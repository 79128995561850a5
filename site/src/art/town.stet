// The sleepy town, on the two hills.
import ../rules/vector { Vector }
import ./felt

data House {
  x: F64,
  y: F64,
  width: F64,
  height: F64,
  wall: Literal,
  roof: Literal,
  is_awake: Bool = false,
}

// They're listed from the back to the front.
const houses = [
  House { x: -815.0, y: 560.0, width: 74.0, height: 72.0, wall: felt.pink, roof: felt.purple },
  House { x: -790.0, y: 765.0, width: 92.0, height: 76.0, wall: felt.cream, roof: felt.red },
  House { x: -672.0, y: 830.0, width: 70.0, height: 88.0, wall: felt.turquoise, roof: felt.orange },
  House { x: -800.0, y: 950.0, width: 84.0, height: 74.0, wall: felt.purple, roof: felt.pink },
  House {
    x: -540.0,
    y: 948.0,
    width: 104.0,
    height: 76.0,
    wall: felt.paper,
    roof: felt.red,
    is_awake: true,
  },
  House { x: 818.0, y: 566.0, width: 62.0, height: 118.0, wall: felt.cream, roof: felt.red },
  House { x: 742.0, y: 770.0, width: 88.0, height: 74.0, wall: felt.purple, roof: felt.orange },
  House { x: 812.0, y: 944.0, width: 78.0, height: 92.0, wall: felt.turquoise, roof: felt.red },
  House { x: 660.0, y: 920.0, width: 94.0, height: 76.0, wall: felt.pink, roof: felt.night },
  House { x: 520.0, y: 954.0, width: 74.0, height: 68.0, wall: felt.orange, roof: felt.purple },
]

const trees = [
  Vector(-738.0, 640.0),
  Vector(-690.0, 956.0),
  Vector(-425.0, 956.0),
  Vector(842.0, 752.0),
  Vector(420.0, 958.0),
]

pub view Town() {
  <g stroke={felt.ink} stroke-width="4">
    for i, house in houses key i { <Building house={house} seed={i * 20}/> }
    for i, tree in trees key i {
      <g transform="{felt.at(tree)} rotate({felt.jitter(i) * 7.0})">
        <path d="M-5 0L-4 -30H5L6 0Z" fill={felt.brown}/>
        <path
          d="M-14 -28C-34 -28 -32 -52 -18 -54C-20 -78 14 -80 16 -57C34 -56 32 -28 14 -29Q0 -20 -14 -28Z"
          fill={felt.lime}
        />
        <path
          d="M-14 -38l9 -22 -1 24 12 -24 -1 24 10 -12"
          stroke={felt.green}
          stroke-opacity="0.5"
        />
      </g>
    }
  </g>
  <g stroke={felt.cream} stroke-width="4">
    <path class="snore" d="M-848 410h12l-12 13h12M-880 372l17 -2 -15 20 17 -2"/>
    <path class="snore" d="M846 378h12l-12 13h12M866 340l17 2 -19 16 17 2"/>
  </g>
}

// A house's windows are its eyes. They're all shut, except where someone is waiting up.
view Building(house: House, seed: Int) {
  live half = house.width / 2.0
  live eaves = -house.height
  live wall = [
    Vector(-@half, 0.0),
    Vector(-@half, @eaves),
    Vector(@half, @eaves),
    Vector(@half, 0.0),
  ]
  live roof = [
    Vector(-@half - 10.0, @eaves),
    Vector(0.0, @eaves - 46.0),
    Vector(@half + 10.0, @eaves),
  ]
  live scribble = List.filled_by(
    9,
    i => Vector((@half - 9.0) * F64(i - 4) / 4.0, if i % 2 == 0 { -9.0 } else { @eaves + 9.0 }),
  )

  <g transform="translate({house.x} {house.y}) rotate({felt.jitter(seed + 3) * 5.0})">
    <path d="M{@half - 26.0} {@eaves}v-42h14v42" fill={felt.brown}/>
    <path d="{felt.shaky(@wall, seed, by: 3.0)}Z" fill={house.wall}/>
    <path d={felt.shaky(@scribble, seed)} stroke-width="9" stroke-opacity="0.09"/>
    <path d="{felt.shaky(@roof, seed + 5, by: 3.0)}Z" fill={house.roof}/>
    <path d="M-8 -1v-17q8 -11 16 0v17" fill={house.roof}/>
    for side in [-1, 1] {
      x = F64(side) * @half * 0.48 - 9.0
      if house.is_awake {
        <path
          d="M{x - 2.0} {@eaves + 16.0}h22v24h-22ZM{x + 9.0} {@eaves + 16.0}v24m-11 -12h22"
          fill={felt.yellow}
          stroke-width="3"
        />
      } else {
        <path d="M{x} {@eaves + 22.0}q9 11 18 0m-9 6v5m-7 -7l-3 4m17 -4l3 4" stroke-width="3"/>
      }
    }
  </g>
}
