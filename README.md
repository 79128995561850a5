# Once More Over the Moon

A felt-tip toy. Pip swings from a star, Grandpa has only small pushes in him, and you rearrange the sky until she winds over the moon and sits on top. Her path stays behind in marker, and every go is pinned on the fridge, where you can save it as an SVG file.

It's HTML and SVG, written in Stet. Stet's pages are experimental, and this one has been tried only in Chromium.

    stet run --watch    # serves the page, and prints its address
    stet prove --thorough && stet test --thorough --scripts
    stet release        # writes the site to site/dist

## How to play

1. Press **Push, Grandpa!** and drag him up the hill as she gets higher. He pushes best where she's slowest.
2. When a dotted box appears, wait until she swings away, and drag the moon into it. Time slows while you hold the moon or a star.
3. If she misses, press Z or slide **Go back**, and try another sky from there.
4. Once she's on the moon, fetch someone to look. She stays until you press **Bring her down**, or until bedtime.
5. Try the rest of her wishes. Stars bend the rope too, and winding in at the bottom and letting out at the top pumps the swing.

W and S work the rope, and A and D move Grandpa. Tab to the moon or a star to move it with the arrows, which slows time too. **Again!** takes a fresh sheet and puts the sky back. Drawings and gold stars are kept in the browser. A go that's under way is saved every second, so if you leave the page, it's on the fridge when you come back.

The chalk words "Moon here" are left out while the moon, glow and all, or its outline overlaps them. The box stays.

## Going over, and taking hold

- **A turn** is her seat passing straight above the moon's middle while she's swinging and the rope is caught on any piece. Passing back the other way takes one off, and the count starts afresh when the rope is caught on nothing. Each spare star has a count of its own, by the same rule, and one turn over it earns "Loop over a star".
- **Sliding a piece under her** isn't going over it. If it's moving sideways faster than she is as they pass, that can take a turn off, but adds none unless it's the piece that she's swinging round.
- **She takes hold** just when she meets the moon with the rope on it, at least one turn, and the energy to reach its top, with a tenth of a hand to spare. That's her energy as she meets it, before a bump takes any. Otherwise she bounces off.
- **The rope is the one limit.** She scoots to the top round the moon's rim, on whichever side the rope allows, and it stays caught on the stars as she goes. If so much is wound on them that it won't reach by either side, she bounces off.

What they say, the wishes, the titles and the dotted line all go by these turns. A drawing's title counts them only if she sat.

The view moves in as she whirls round the moon, and shifts as far as it must to show all of her that the whole paper would. The exception is while you hold a piece: the view keeps still then, even if she leaves it, and finds her again as you let go.

## On the moon

She sits and waves until you call her, or until bedtime. She doesn't lose patience, the pens don't run dry, and sitting longer changes nothing in the note or in her drawing. Gold stars come as she sits down, and the sky, the rope and Grandpa can't be moved.

- **For four seconds** the view stays close, and she calls down to him. Then it eases out to the whole paper.
- **They chat** from then on, Grandpa first, taking turns. Each line stays up for five seconds, until the next, and they begin again after twelve. These bubbles keep off both of them too, and his go below him when she's above him.
- **The big button is yellow** from the moment that she sits. Press it, and she says "Catch me!" and floats down. If she's still scooting up to the top, it's Grandpa who speaks, as at any other time.
- **Bedtime** is when the go is 186 seconds old. That counts her time on the moon, but not time that's stopped or rubbed out. Grandpa says "Bedtime, Pip. Down you come.", and the rest is as if you'd called her.

## Going back

The **Go back** slider spans this go's swinging, in tenths of a second of the swing's own time, and works from the go's beginning until **Again!** A ring marks where the rope caught, and a squiggle where it went slack. Its arrows step a tenth, and Z goes back five seconds, or to the beginning. It ends at the last tenth at which she was still swinging, so Z counts from there once she has stopped.

- **Using it stops time,** and shows that moment on the whole paper, with the later line faint. Sliding loses nothing, and there's no speech or music. **Never mind**, or Escape, returns to the present, which goes on as if never stopped, and so does a chat on the moon.
- **While time is stopped, you only plan.** Dragging or keying a piece or Grandpa moves a chalk outline, which can be picked up too, and the rope's controls set the length wanted. Choosing another moment, or Never mind, drops the plans and lets go of whatever you hold.
- **With Hints on, a dotted line** shows her next five seconds under the plans, pushes included. It stops early if she'd stop swinging, and ends in a star if she'd take hold of the moon.
- **Carry on from here** rubs out the faint line, and things travel to their outlines under the usual rules. Whatever was already on its way has an outline too, and goes on unless you plan otherwise. Later moves aren't replayed, and that includes plans that you once carried on with from this very moment. The ink and her patience stand as they did then. You can go back any number of times.
- **The fridge.** If she had sat on the moon or come home before you carry on, that drawing is kept unchanged, and the new try makes another. Otherwise the go still makes one. Nothing rubbed out counts toward the new try's line, portrait, title, height or pushes. Leaving the page while time is stopped keeps the whole drawing, once, and a reload doesn't resume the go.
- **Gold stars** are never taken back, and neither sliding nor the dotted line earns one.

Speech bubbles keep clear of the moon, her umbrella, every star, the swing's own included, and the last spiral that she drew. Only if there's no room in view, as in a close-up of a big spiral, does one cover part of that spiral, or failing that a star, and then as little as it can. A bubble is drawn over the stars, so none ever hides its words.

## The rules that it keeps

Lengths are in *hands*, and the longest rope is 86 of them. Energy is in hands too, by the height that it would lift her to. A *piece* is the moon or a spare star. Times are the swing's own, which runs in *ticks*, 240 to the second, and is slower than the clock while you hold a piece or she whirls round the moon.

Some rules are *checked on every move*: the code tests a move and refuses it if it would break the rule, and what's proved is that no move gets past that test. It's only tested that fair moves do happen: that Grandpa pushes when he can, that pieces don't stick, and that she doesn't freeze in mid-air.

**All her height is earned.** Her energy is kept in an exact account, which the note beside the picture shows. **She can hold at most 92 hands of it,** speed and height together, which keeps her on the paper. A push or an adjustment that would take her past that is refused: Grandpa lets her go by, and the rope or the piece waits until it can move without doing so.
- Checked on every move: she's never higher than her starting height, his pushes and your adjustments pay for, even in the last scoot up to the moon's top, and never higher than 92 hands. A push adds at most 4.3 hands, a twentieth of the longest rope.
- Checked on every move: each step of the rope or of a piece either leaves her alone, or changes her energy by the work that it does on the rope, to a millionth of a hand.
- Proved: such a step gives her nothing unless it pulls her in. If the rope is slack and stays slack, she doesn't feel it at all.
- Proved: you're credited with nothing unless the rope's length changes or a piece really moves. So a piece that's stuck short of where you put it earns nothing while it waits.
- Proved: he pushes only when she's within eight hands of him, at most once in 0.6 seconds, and he's credited with nothing between pushes.
- Proved: he walks a step at a time, and only toward where he's sent, until he goes back to catch her. If you've moved him away before the go, **Push, Grandpa!** sends him back to her for the first push.
- Proved: the sum that's worked out for the note adds up, and each line is within a hand of the account.
- Only tested: the formulas for energy and work, which those claims take on trust, and that she moves as a real pendulum does. The work is compared with the rope's force on a piece, times how far that's moved.

**The rope wraps and unwraps without changing its length, and goes slack when she's too slow.**
- Proved: the amount of rope that's out changes only when you ask, and a piece only ever moves nearer to where you put it. Its middle never leaves the paper.
- Proved: the rope's *route*, which is how it would lie if pulled tight, begins at the swing's star, ends at her seat, and goes round the pieces that it has caught, where they are now.
- Checked on every move: the route never needs more rope than is out, give or take a ten-thousandth of a hand. Until the rope slips off for her to come down, no straight stretch of it cuts through a piece.
- Only tested: the geometry that those claims take on trust, which is where a line touches or cuts a circle, and how far round each piece the rope is wound. One test retraces the route from its lengths and angles, and compares it with how often she has gone round each piece, which also shows that the rope doesn't jump across one.
- Only tested: that a piece gets round any one other (it can be wedged between two), that crowded pieces soon come to rest, where the rope goes slack, and that the drawn rope, sag and all, measures its true length and hangs over any piece that it meets. The sag has no weight or motion of its own, so the route decides which side of a piece the rope is on.

**She always comes down safely to him.** The rope slips off whatever it's on, and she floats down under her umbrella. That happens when you call her, and while she's swinging it also happens after 15 seconds with no push or adjustment, or when the pens run dry after three minutes. From the moon, she comes when she's called or at bedtime.
- Proved: whatever you do or don't do, a go ends within 190 seconds, counting her time on the moon but not time that's stopped or rubbed out. At most 185 of them are spent off the moon. It ends within four seconds of your calling her. Grandpa is then back at his place, and she's sitting still, within a fifth of a hand of where the swing hangs and within six hands of his chest.
- Checked on every move: she's never further from the star than the rope is long, give or take a ten-thousandth of a hand.
- Only tested: that the ground is everywhere further off than that, and that she sinks gently, with no jump on the way. So are the 15 seconds and the three minutes, and that nothing else brings her down before she sits.

**She's credited with going over something just when her line shows that she did.**
- Proved: a move adds at most one turn over a piece, and only if it takes her seat across that piece's middle, above it. While the rope is caught, every such pass over a piece that's at rest adds a turn or takes one off. With the rope caught on nothing, she has no turns.
- Proved: she never climbs the moon or sits on it without a turn over it, the turns that she sits down with are that count, and it changes only while she swings. She takes hold only with the rope on the moon, and the energy to reach its top.
- Only tested: that each of her moves is counted, what a moving piece does to the count, that she does take hold whenever she should, and that she then gets to the very top without a jump. One test counts her passes from her path, in a thousand random skies.

**She stays on the moon until she's called or it's bedtime, and sitting longer changes nothing.**
- Proved: unless you call her, she sits until the go is 186 seconds old, and lets go just then. While she sits, no passing of time and no plan moves her, the sky, the rope or Grandpa.
- Proved: nor does it change her energy's account, the count of pushes, her line, her portrait, her height or the slider's last moment.
- Only tested: that her way down, and so the finished drawing, is the same after a stay of any length, whether she's called or it's bedtime. So are the chat and the view. Six recorded goes are played again, to check that the way she moves until she sits hasn't changed.

**Going back leaves no trace.** The go is always one that you could have played straight through with the moves that you kept.
- Proved: a moment is remembered exactly as it was, with her line, her portrait, her greatest height and where things had been sent. Nothing that happens later changes it, unless it's rubbed out.
- Proved: carrying on makes that very moment the present, keeps the earlier ones and forgets the later ones. The go then runs like any other, so the rules above hold of it.
- Only tested: that there's a moment for every tenth, where the slider's marks are, and that after going back many times, the go matches the kept moves played straight through. So are planning, Never mind, and what goes on the fridge.

**If you carry on and touch nothing, she does what the dotted line showed.**
- Proved: the line's points are exactly where her seat is after each tick under the plans, for five seconds or until she stops swinging. It ends in a star just when she'd take hold of the moon.
- Only tested: that the page draws that line, and carries on with the same moment and plans.

The proofs are about site/src/rules. They show that a tick can't hang, but not that it can't stop with an error. That the page runs the clock and passes on what you ask is only tested, as are the hints, the wishes, the titles, the marker, the close-up, the bubbles, the fridge and everything that the page draws. The music box is tested to run, and not for how it sounds. REVIEWS.md has the bugs that reviews have found, of which only the fifth is still open.

## The code

site/src/rules has the rules, with no vars or views. Begin with ride.stet, which plays out a go by way of swing.stet, rope.stet, rider.stet and turns.stet. history.stet remembers its moments, and forecast.stet looks ahead. site/src/art has the drawings, and the files beside those two folders have the page's state and controls.

The page uses Stet's look, dialog, toasts, shortcuts and zoomable. It leaves out extra/gestures, which pans a whole picture where each finger here holds its own piece; extra/sortable, since the fridge is in order of date; and extra/data_table, since the note is a sum with nothing to sort or filter.
