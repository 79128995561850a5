// A go, with every moment of it that the player can go back to.
import ./drawing { Drawing, Highlights }
import ./news { Event }
import ./ride { Plan, Ride }
import ./rope
import ./spiral { Spiral }
import ./swing
import ./trail { Bookmark, Trail }

const ticks_per_tenth = swing.ticks_per_second / 10

// All that a go has come to at one moment.
pub data Sheet { go: Ride, line: Trail, highlights: Highlights, spiral: Spiral }

pub fn Sheet.drawing(self, made: Moment) -> Drawing {
  @highlights.drawing(@line.strokes(), @go.grandpa.pushes, made)
}

// A sheet without the bulk of its line, and where things had been sent by then.
data Snapshot { go: Ride, bookmark: Bookmark, highlights: Highlights, spiral: Spiral, plan: Plan }

pub type Happening = caught | slack

// `tenth` is the first moment by which it had happened to the rope.
pub data Mark { tenth: Int, happening: Happening }

pub type History {
  pub readonly now: Sheet,
  pub readonly marks: List<Mark> = [],
  // There's one for each tenth of a second at which she was swinging, from the go's beginning.
  snapshots: List<Snapshot> = [],
}
  claim every then in @snapshots { then.go.phase == :swinging }
  claim if @now.go.phase == :sitting { @now.highlights.has_seen(@now.go) }
  // No moment needs a stroke that could be rubbed out without it.
  claim every then in @snapshots { then.bookmark.finished <= @now.line.finished.size }
  claim every later in 0..@snapshots.size {
    every earlier in 0..later {
      @snapshots[earlier].bookmark.finished <= @snapshots[later].bookmark.finished
    }
  }

// The first `count` moments are just as they were.
spec fn History.keeps(self, before: History, count: Int) -> Bool {
  count <= @size() and count <= before.size() and every tenth in 0..count {
    identical(@sheet_at(tenth), before.sheet_at(tenth))
      and identical(@plan_at(tenth), before.plan_at(tenth))
  }
}

// Its last moment is the present, with this plan.
spec fn History.ends_now(self, plan: Plan) -> Bool {
  @size() > 0 and identical(@sheet_at(@size() - 1), @now) and identical(@plan_at(@size() - 1), plan)
}

pub fn History.new(length: rope.Length) -> History {
  go = Ride(length)
  History { now: Sheet { go, line: Trail(), highlights: Highlights(go), spiral: Spiral() } }
}

// How many moments there are to go back to.
pub fn History.size(self) -> Int { @snapshots.size }

pub fn History.sheet_at(self, tenth: Int) -> Sheet {
  then = @snapshots[tenth]
  Sheet {
    go: then.go,
    line: @now.line.up_to(then.bookmark),
    highlights: then.highlights,
    spiral: then.spiral,
  }
}

pub fn History.plan_at(self, tenth: Int) -> Plan { @snapshots[tenth].plan }

pub fn History.start(edit self, plan: Plan) {
  claim @keeps(old self, old @size())
  claim if old @now.go.phase == :waiting { @ends_now(plan) } else { identical(self, old self) }

  if @now.go.phase != :waiting { return }
  @now.go.start()
  @remember(plan)
}

pub fn History.let_go(edit self) {
  claim @keeps(old self, old @size()) and @size() == old @size()

  @now.go.let_go()
}

// Lets one tick pass, and returns what happened in it.
pub fn History.tick(edit self, plan: Plan) -> List<Event> {
  claim identical(@now.go, (old @now.go).ticked(plan).0)
  claim @keeps(old self, old @size())
  claim @size() == old @size() or (@size() == old @size() + 1 and @ends_now(plan))

  // Sitting longer changes nothing that the note, her drawing or the slider's end is made from.
  claim if old @now.go.phase == :sitting {
    identical(@now.go.swing, old @now.go.swing)
      and @now.go.grandpa.pushes == old @now.go.grandpa.pushes
      and identical(@now.line, old @now.line)
      and identical(@now.highlights, old @now.highlights)
      and @size() == old @size()
  }

  was_sitting = @now.go.phase == :sitting
  (go, events) = @now.go.ticked(plan)
  @now.go = go

  // The trail of her way down begins in the tick after she lets go of the moon, whether she was
  // called or it's bedtime, so that both make the same drawing.
  if not was_sitting { @now.line.follow(@now.go, events) }
  @now.highlights.follow(@now.go)
  @now.spiral.follow(@now.go, events)

  // A go can begin with the rope being hooked, which has no event.
  is_swinging = @now.go.phase == :swinging
  is_hooked = is_swinging and @snapshots.is_empty()
  if is_hooked or events.any(event => event is :caught(_)) { @mark(:caught) }
  if events.has(:went_slack) { @mark(:slack) }
  if is_swinging and @now.go.age % ticks_per_tenth == 0 { @remember(plan) }

  events
}

fn History.mark(edit self, happening: Happening) {
  mark = Mark { tenth: @snapshots.size, happening }
  if not @marks.has(mark) { @marks.push(mark) }
}

fn History.remember(edit self, plan: Plan) {
  require @now.go.phase == :swinging

  @snapshots.push(Snapshot {
    go: @now.go,
    bookmark: @now.line.bookmark(),
    highlights: @now.highlights,
    spiral: @now.spiral,
    plan,
  })
}

// Makes that moment the present.
pub fn History.rub_out_after(edit self, tenth: Int) {
  require 0 <= tenth < @size()

  claim identical(@now, (old self).sheet_at(tenth))
  claim @size() == tenth + 1 and @keeps(old self, tenth + 1)
  claim every mark in @marks { mark.tenth <= tenth }

  @now = @sheet_at(tenth)
  @snapshots.truncate(tenth + 1)
  @marks.retain(mark => mark.tenth <= tenth)
}
