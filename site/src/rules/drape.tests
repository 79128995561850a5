import ./meddling { Meddle, RandomSky }
import ./sky { Piece }
import ./swing { launched_at, walked }
import ./vector { distance_to_line }

fn expect_whole_rope(line: [Vector], swing: Swing) {
  var measured = 0.0
  for i in 1..line.size {
    measured += (line[i].x - line[i - 1].x).hypot(line[i].y - line[i - 1].y)
  }

  expect measured.is_near(F64(swing.length), 1.0)
  expect line[0].length() < 0.01 and line[line.size - 1].distance_to(swing.seat()) < 0.01
}

test "the drawn rope keeps its length: taut, slack, wound or slipping off" (
  pushes: u8,
  meddles: [Meddle; 4],
) {
  set_time_limit(120s)
  var swing = Swing(800)
  for push in 1..=Int(pushes) { expect swing.push(Vector(F64(push) * 4.5, 0.0)) }

  for meddle in meddles {
    wanted = swing.sky.moved(meddle.piece, meddle.place(Vector(2.0, 2.0), 700.0))
    for tick in 0..400 {
      _ = swing.arrange(wanted)
      _ = swing.reel(meddle.length)
      _ = swing.fly()
      if tick % 25 == 0 { expect_whole_rope(rope_line(swing), swing) }
    }
  }

  wound = rope_line(swing)
  for step in 0..=10 {
    swing.drift(swing.seat().toward(Vector(0.0, F64(swing.length)), F64(step)))
    expect_whole_rope(slipping_line(wound, swing, F64(step) / 10.0), swing)
  }
}

test "a rope that goes slack over the moon sags through neither that nor a star beside it" {
  piece = each(Piece.green_star, Piece.moon)
  var swing = launched_at(:moon, 330.0, 620)
  wanted = swing.sky.moved(:green_star, Vector(-30.0, 330.0))
  for _ in 0..600 {
    _ = swing.arrange(wanted)
    _ = swing.fly()
    expect distance_to_line(swing.sky.place(piece), rope_line(swing)) > piece.radius - 1.0
  }
}

fn winding(line: [Vector], center: Vector) -> F64 {
  var total = 0.0
  for i in 1..line.size { total += (line[i - 1] - center).angle_to(line[i] - center) }
  total
}

test "however it sags, the drawn rope keeps out of every piece, and on the route's side of it" {
  set_time_limit(120s)
  var most_slack = 0.0
  for seed in 0..30 {
    var play = RandomSky(seed)
    for tick in 0..3000 {
      play.tick()
      if tick % 20 != 0 { continue }
      swing = play.swing
      most_slack = max(most_slack, swing.slack())
      (line, tight) = (rope_line(swing), walked(swing.route))
      expect_whole_rope(line, swing)
      for piece in Piece.all {
        center = swing.sky.place(piece)
        expect distance_to_line(center, line) > piece.radius - 1.0
        expect winding(line, center).is_near(winding(tight, center), 0.001)
      }
    }
  }

  expect most_slack > 200.0
}
