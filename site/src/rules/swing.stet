// The child on her rope, among the pieces of the sky.
import ./rider { Motion, Rider }
import ./rope { Route }
import ./sky { Piece, Sky, is_approaching, is_nearer, is_on_paper }
import ./valley
import ./vector { Vector }

// At this rate she moves at most 6 units in a tick, which is under half of a star's radius.
pub const ticks_per_second = 240
const tick_seconds = 1.0 / F64(ticks_per_second)

// The share of her speed that the air takes in a second.
const drag = 0.003

// The share of her speed that's left after a bump. The sky is made of soft things.
const bounce = 0.55

// How near to a piece's spool the seat can come.
pub const cushion = 13.0

// The most rope that an adjustment can draw in at once. It makes a piece heavy when it bears her.
const longest_tug = 1.01

// Lengths that differ by less than this are the same but for rounding.
const hair = 0.001

pub type Swing {
  pub readonly sky: Sky,
  pub readonly length: rope.Length,
  pub readonly route: Route,
  pub readonly rider: Rider,
}
  // The rope runs from the star, round the pieces where they now are, to her, and is long enough.
  claim @route.leads_to(@rider.motion.position, @sky)
  claim fits(@route, @length)
  // No piece is ever out of the player's sight.
  claim every piece: Piece { is_on_paper(@sky.place(piece)) }

// The rope passes through no piece. That's true until it's slipped off them.
pub spec fn Swing.is_threaded(self) -> Bool { @route.is_clear_of(@sky) }

// The second test keeps her off the ground even if the route has been measured wrongly.
fn fits(route: Route, length: rope.Length) -> Bool {
  route.length() <= F64(length) + hair and route.free_span().to.length() <= F64(length) + hair
}

// The ground is further from the star than this, as valley.stet tests.
pub proof fn stays_within_the_rope(swing: Swing) {
  claim swing.seat().length() <= F64(swing.length) + 0.001
}

// A swing that hangs still, under a sky that's out of its way.
pub fn Swing.new(length: rope.Length) -> Swing {
  claim result.is_threaded()

  seat = Vector(0.0, F64(length))
  route = Route.straight(seat).follow(Sky {}, seat) else panic("the sky should be out of the way")
  if not fits(route, length) { panic("a rope should reach its own end") }
  Swing { sky: Sky {}, length, route, rider: Rider(seat) }
}

pub fn Swing.seat(self) -> Vector { @rider.motion.position }
pub fn Swing.slack(self) -> F64 { F64(@length) - @route.length() }
pub fn Swing.is_taut(self) -> Bool { @slack() < hair }

// The highest level that her energy could take her to.
pub fn Swing.reach_y(self) -> F64 { @seat().y - @rider.motion.lift() }

// Whether there's enough slack for her to notice.
pub fn Swing.is_loose(self) -> Bool { @slack() > 12.0 }

fn piece_touching(sky: Sky, seat: Vector) -> Piece? {
  Piece.all.first_where(piece => sky.place(piece).distance_to(seat) < piece.radius + cushion - hair)
}

// `unbumped` is how she was as she met the piece.
pub data Bump { piece: Piece, unbumped: Swing }

// Whether it's enough for her to notice.
pub fn Bump.is_hard(self) -> Bool { @unbumped.rider.motion.lift() > 10.0 }

// Lets one tick pass, and returns her bump, if she had one.
pub fn Swing.fly(edit self) -> Bump? {
  claim if result is some(bump) { identical(bump.unbumped, old self) }
  claim is_unaided(old self, self)
  claim if old @is_threaded() { @is_threaded() }

  from = Motion {
    position: @seat(),
    velocity: @rider.motion.velocity * (1.0 - drag * tick_seconds),
  }

  heading = from.velocity + Vector(0.0, rider.gravity * tick_seconds)
  var seat = from.position + (from.velocity + heading) * (tick_seconds / 2.0)
  bumped = piece_touching(@sky, seat)
  if bumped is some(piece) {
    seat = seat.outside(@sky.place(piece), piece.radius + cushion)
  }

  route = try @route.follow(@sky, seat)
  outward = route.free_span().direction()
  excess = route.length() - F64(@length)
  if excess > 0.0 { seat = seat - outward * excess }

  // With all of the rope wound on a piece, the only way left is back.
  if piece_touching(@sky, seat) is some(piece) {
    bump = Bump { piece, unbumped: self }
    @coast(Motion { ..from, velocity: from.velocity * -bounce })
    return bump
  }

  var to = from.carried_to(seat, heading)
  if bumped is some(piece) {
    to.velocity = rebound(to.velocity, @sky.place(piece) - seat, bounce)
  }

  if excess > 0.0 {
    // A taut rope only steers her, but a slack one snaps tight and takes her outward speed.
    along = rebound(to.velocity, outward, 0.0)
    to.velocity = if @is_taut() { along.with_length(to.velocity.length()) } else { along }
  }

  bump = bumped.map(piece => Bump { piece, unbumped: self })
  @coast(to)
  bump
}

// A velocity after it meets something that lies in the direction `ahead`.
fn rebound(velocity: Vector, ahead: Vector, springiness: F64) -> Vector {
  direction = ahead.with_length(1.0)
  velocity - direction * (max(velocity.dot(direction), 0.0) * (1.0 + springiness))
}

// Moves her a little way, if the rope reaches and she has the energy.
pub fn Swing.coast(edit self, to: Motion) {
  claim is_unaided(old self, self)
  claim if old @is_threaded() { @is_threaded() }

  route = @route.follow(@sky, to.position) else return
  if fits(route, @length) and @rider.coast(to) { @route = route }
}

// Moves her gently in front of the pieces, with the rope slipped off them all.
pub fn Swing.drift(edit self, place: Vector) {
  claim is_unaided(old self, self)
  spec can_afford = Motion { position: place }.energy() <= old @rider.motion.energy()
  claim if fits(Route.straight(place), @length) {
    identical(@rider.motion, Motion { position: if can_afford { place } else { old @seat() } })
  }

  route = Route.straight(place)
  if fits(route, @length) and @rider.coast(Motion { position: place }) { @route = route }
}

// She's sitting still where the swing hangs. Rounding may have left her a hair below that place,
// and then she can't afford to go the last little way, so this allows a fifth of a hand.
pub spec fn Swing.has_landed(self) -> Bool {
  @seat().x.abs() <= 1.9
    and (@seat().y - F64(@length)).abs() <= 0.01
    and @rider.motion.velocity == Vector {}
}

// The last step of her way down, which the rope and her energy always allow.
pub fn Swing.land(edit self) {
  claim is_unaided(old self, self) and @has_landed()

  rest = Vector(0.0, F64(@length))
  proof reaches_its_end(@length)
  proof only_rest_is_lowest(@seat(), @length)
  @drift(rest)
}

// Rounding never makes a straight rope too short for the place where it hangs still.
proof fn reaches_its_end(length: rope.Length) {
  claim fits(Route.straight(Vector(0.0, F64(length))), length)

  spec rest = Vector(0.0, F64(length))
  spec span = rope.Span { from: valley.anchor, to: rest }
  prove Route.straight(rest).length() == 0.0 + span.length() + 0.0
}

// If she's too low to afford that place, the rope already holds her right beside it.
proof fn only_rest_is_lowest(seat: Vector, length: rope.Length) {
  require seat.length() <= F64(length) + hair

  claim if rider.height(seat) < rider.height(Vector(0.0, F64(length))) {
    seat.x.abs() <= 1.9 and (seat.y - F64(length)).abs() <= 0.01
  }

  prove seat.x.abs() <= 2000.0 and seat.y.abs() <= 2000.0
  prove seat.x * seat.x + seat.y * seat.y <= F64(length) * F64(length) + 1.8
  prove seat.y <= F64(length) + 0.005
  prove if seat.y < F64(length) - 0.0001 {
    rider.height(seat) >= rider.height(Vector(0.0, F64(length)))
  }

  prove if seat.y >= F64(length) - 0.0001 { seat.x.abs() <= 1.9 }
}

pub fn Swing.push(edit self, velocity: Vector) -> Bool { @rider.push(velocity) }

// Nothing gave her energy between these two moments, and the rope and the sky stayed as they were.
pub spec fn is_unaided(before: Swing, after: Swing) -> Bool {
  after.length == before.length
    and identical(after.sky, before.sky)
    and after.rider.start == before.rider.start
    and after.rider.pushed == before.rider.pushed
    and after.rider.adjusted == before.rider.adjusted
    and after.rider.lost >= before.rider.lost
}

// Any change in her energy between these two moments was put down to the player.
pub spec fn is_adjustment(before: Swing, after: Swing) -> Bool {
  after.rider.start == before.rider.start
    and after.rider.pushed == before.rider.pushed
    and after.rider.lost == before.rider.lost
}

// Winds in or lets out one unit of rope, unless she's jammed against a piece.
pub fn Swing.reel(edit self, target: rope.Length) -> Bool {
  claim is_adjustment(old self, self)
  claim (@length - target).abs() <= (old @length - target).abs()
  claim identical(@sky, old @sky) and result == (@length != old @length)
  claim if result { @is_threaded() }
  claim result or identical(self, old self)
  claim never uses Rider.tug except [Swing.adjust]

  @length != target and @adjust(copy @sky, if target > @length { @length + 1 } else { @length - 1 })
}

// Moves each piece one step toward its place in another sky, and says whether any moved.
pub fn Swing.arrange(edit self, wanted: Sky) -> Bool {
  claim is_adjustment(old self, self) and @length == old @length
  claim if wanted == old @sky { identical(self, old self) }
  claim if result { @sky != old @sky } else { identical(self, old self) }
  claim is_approaching(old @sky, @sky, wanted)
  claim if result { @is_threaded() }
  claim never uses Rider.tug except [Swing.adjust]

  if wanted == @sky { return false }
  var has_moved = false
  for done, piece in Piece.all {
    // Each piece moves at most once, so no move can undo another.
    invariant every i in done..4 { identical(@sky.places[i], (old @sky).places[i]) }

    if @move(piece, wanted.place(piece)) { has_moved = true }
  }

  has_moved
}

// Moves a piece one step toward a place, and returns false if it can't go any further.
fn Swing.move(edit self, piece: Piece, target: Vector) -> Bool {
  claim is_adjustment(old self, self) and @length == old @length
  claim result or identical(self, old self)
  claim if result {
    identical(@sky, (old @sky).moved(piece, @sky.place(piece)))
      and @sky.place(piece) != old @sky.place(piece)
      and is_nearer(old @sky.place(piece), @sky.place(piece), target)
  }

  claim if result { @is_threaded() }

  if @sky.place(piece) == target { return false }
  for stride in [10.0, 3.0, 1.0, 0.25] {
    invariant identical(self, old self)

    place = @sky.step(piece, target, stride) else continue
    if @adjust(@sky.moved(piece, place), @length) { return true }
  }

  false
}

// Every change that the player makes to the rope or the sky comes through here.
fn Swing.adjust(edit self, sky: Sky, length: rope.Length) -> Bool {
  proved require every piece: Piece { is_on_paper(sky.place(piece)) }

  claim is_adjustment(old self, self)
  claim if result { @length == length and identical(@sky, sky) } else { identical(self, old self) }
  claim if result { @is_threaded() }

  // She gets the work that's done on the rope that's drawn in, to a millionth of a hand, or else
  // she's left just as she was.
  spec stretched = (old @route).follow(sky, old @seat()) else old @route
  spec shortfall = stretched.length() - F64(length)
  spec earned = work_to_draw_in(old @rider.motion, stretched.free_span(), shortfall)
  claim identical(@rider, old @rider)
    or (@rider.adjusted - old @rider.adjusted - earned).abs() <= 10

  // A rope can only pull. If it still reaches her it gives her nothing, and if it was slack too,
  // she doesn't feel the change at all.
  spec still_reaches = shortfall <= 0.0
  claim if still_reaches { @rider.adjusted <= old @rider.adjusted }
  claim if still_reaches and not old @is_taut() { identical(@rider, old @rider) }

  if piece_touching(sky, @seat()) is not none { return false }
  route = @route.follow(sky, @seat()) else return false
  excess = route.length() - F64(length)
  if excess > longest_tug { return false }

  // She follows a rope that's eased out gently, but one that's given all at once goes slack. So
  // does one that she isn't pulling on, which would have to push her along.
  drawn = drawn_in(@rider.motion, route.free_span(), excess)
  is_eased =
    @is_taut() and -longest_tug <= excess < -hair and drawn.energy() <= @rider.motion.energy()
  (to, work) = if excess > hair or is_eased {
    (drawn, work_to_draw_in(@rider.motion, route.free_span(), excess))
  } else {
    (@rider.motion, 0)
  }

  settled = route.follow(sky, to.position) else return false
  if piece_touching(sky, to.position) is not none or not fits(settled, length) { return false }
  if not @rider.tug(to, work) { return false }
  @sky = sky
  @length = length
  @route = settled
  true
}

// Her motion once the span that she swings on is shorter. She speeds up as a skater does who pulls
// in her arms, and the energy that she gains is the work done against the rope's tension.
fn drawn_in(motion: Motion, span: rope.Span, distance: F64) -> Motion {
  outward = span.direction()
  radial = outward * motion.velocity.dot(outward)
  Motion {
    position: motion.position - outward * distance,
    velocity: radial + (motion.velocity - radial) * (span.length() / (span.length() - distance)),
  }
}

// The work that it takes to shorten the span that she swings on, against her weight and against her
// whirling. It's what `drawn_in` is checked by, so it mustn't be worked out from that.
fn work_to_draw_in(motion: Motion, span: rope.Span, distance: F64) -> Int {
  (before, after) = (span.length(), span.length() - distance)
  speed = motion.velocity.dot(span.direction().turned())

  // These are the two parts of the tension, in multiples of her weight, averaged over the distance.
  hanging = span.direction().y
  whirling = speed * speed / rider.gravity * (before + after) / (2.0 * after * after)
  rider.energy_for((hanging + whirling) * distance)
}
