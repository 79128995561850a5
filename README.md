# Once More Over the Moon

This is a felt-tip toy for the browser. Pip swings from a star, and Grandpa has only small pushes in him. You rearrange the sky until the rope winds her over the moon and she sits on top. Her path stays behind in marker, and every go is pinned on the fridge, where you can save it as an SVG file.

## How to run it

The toy is HTML and SVG, written in Stet. The first of these commands serves the page and prints its address, the second checks it, and the third writes the site to site/dist.

    stet run --watch
    stet prove --thorough && stet test --thorough --scripts
    stet release

## How to get her onto the moon

1. On a new page, press **Push, Grandpa!** and let her swing for a minute.
2. Set the **Go back** slider to 59.0, which stops time. Its arrow keys step a tenth of a second.
3. Press Shift+Tab until the moon has the focus. Then press Left 8 times, Down 12 times and Shift+Down 3 times. The dotted line that shows where she'll go now ends in a star.
4. Press **Carry on from here**. Grandpa says "There she goes!", and she sits on the moon and earns the gold star for "Sit on the moon".
5. Press **Bring her down** to put the drawing on the fridge. **Again!** takes a fresh sheet and puts the sky back.

You can also play as she swings. Drag Grandpa up the hill as she gets higher, since he pushes best where she's slowest. When a dotted box appears, wait until she swings away, and drag the moon into it. Then try the rest of her wishes. Stars bend the rope too, and winding in at the bottom and letting out at the top pumps the swing. W and S work the rope, A and D move Grandpa, and you can Tab to a spare star and key it as you did the moon.

## The rules

A *go* lasts from when she starts swinging until she's home with Grandpa. A *piece* is the moon or one of the three spare stars, and an *adjustment* is a change to the rope's length or a piece's place. Lengths are in *hands*, and the longest rope is 86 of them. Energy is in hands too, by the height that it would lift her to.

Times are the swing's own, which runs in *ticks*, 240 to the second. It's slower than the clock while you hold a piece, by pointer or by keys, and while she whirls round the moon.

### Her height

All her height is earned. She's never higher than her starting height, his pushes and your adjustments pay for, even as she scoots to the moon's top. The note beside the picture shows the account.

- **She can hold at most 92 hands of energy,** which keeps her on the paper. Rather than pass that, Grandpa lets her go by, and the rope or the piece waits.
- **A push adds at most 4.3 hands.** He pushes only when she's within eight hands of him, and at most once in 0.6 seconds.
- **He walks a step at a time,** and only toward where he's sent, until he goes back to catch her. If you moved him away before the go, **Push, Grandpa!** sends him back for the first push.
- **An adjustment** either leaves her alone or changes her energy by the work that it does on the rope. It gives her nothing unless something really moves and pulls her in, and she doesn't feel it at all if the rope stays slack.

### The rope and the pieces

The rope wraps and unwraps without changing its length, and goes slack when she's too slow. Its *route* is how it would lie if pulled tight. The drawn rope measures its true length and hangs over any piece that it meets, but its sag has no weight or motion, so the route decides which side of a piece it's on.

The amount of rope changes only when you ask. A piece only ever moves nearer to where you put it, and its middle never leaves the paper. It gets round any one other piece, but can be wedged between two.

### Turns, and taking hold

- **A turn** is her seat passing straight above a piece's middle while she's swinging and the rope is caught on any piece. Each piece has its own count. Passing back the other way takes one off, and the counts start afresh when the rope is caught on nothing.
- **Sliding a piece under her** isn't going over it. If it's moving sideways faster than she is as they pass, that can take a turn off, but adds none unless it's the piece that she's swinging round.
- **She takes hold** just when she meets the moon with the rope on it, at least one turn over it, and the energy to reach its top with a tenth of a hand to spare. That's her energy before the bump takes any. Otherwise she bounces off.
- **The rope is the one limit on that.** It stays caught on the stars as she scoots round the moon's rim, by whichever side it allows. If it won't reach the top by either side, she bounces off.

What they say, the wishes, the titles and the dotted line all go by these turns. One turn over a spare star earns "Loop over a star", but a drawing's title counts turns only if she sat.

### On the moon

As she sits down, she gets her gold stars and the big button turns yellow. She then waves until she's brought down, and neither her patience nor the pens run out. The sky, the rope and Grandpa can't be moved, and sitting longer changes nothing in the note or her drawing.

For four seconds the view stays close and she calls down to him. Then it eases out to the whole paper, and they take turns to chat, Grandpa first. Each line stays up for five seconds, and they begin again after twelve lines.

### Coming down

She always comes down safely to him. The rope slips off whatever it's on, and she floats home under her umbrella in four seconds. Only these things bring her down:

- **You call her.** If she's sitting, she says "Catch me!". At any other time, even as she scoots to the top, it's Grandpa who speaks.
- **Her patience or the pens run out** while she's swinging. Her patience lasts 15 seconds with no push, adjustment or step of Grandpa's, and the pens last three minutes.
- **It's bedtime,** which is when the go is 186 seconds old and she's still on the moon. Grandpa says "Bedtime, Pip. Down you come.", and the rest is as if you'd called her.

So a go ends within 190 seconds, of which at most 185 are spent off the moon. Time that's stopped or rubbed out doesn't count.

### Going back

The **Go back** slider works from a go's beginning until **Again!** It has each tenth of a second at which she was swinging, with a ring where the rope caught and a squiggle where it went slack. Z goes back five seconds, or to the beginning, and counts from the slider's end once she has stopped swinging.

- **Going back stops time,** and shows that moment on the whole paper, with the later line faint and no speech or music. Sliding loses nothing. **Never mind**, or Escape, returns to the present, which goes on as if never stopped, chat and all.
- **While time is stopped, you only plan.** Dragging or keying a piece or Grandpa moves a chalk outline, which can be picked up too, and the rope's controls set the length wanted. Choosing another moment, or Never mind, drops the plans and lets go of whatever you hold.
- **With Hints on, the dotted line** shows her next five seconds under the plans, pushes included. It stops early if she'd stop swinging, and ends in a star just when she'd take hold. If you carry on and touch nothing, she does what it showed.
- **Carrying on** rubs out the faint line, and things travel to their outlines under the usual rules. Whatever was already on its way has an outline too, and goes on unless you plan otherwise. Later moves aren't replayed, nor are plans that you once carried on with from this very moment. The ink and her patience stand as they did then.
- **Going back leaves no trace,** however often you do it. The go is always one that you could have played straight through with the moves that you kept, so nothing rubbed out counts toward its line, portrait, title, height or pushes.

### The fridge and the gold stars

Drawings and gold stars are kept in the browser. Gold stars are never taken back, and neither sliding nor the dotted line earns one.

Each go makes one drawing. If she had sat on the moon or come home before you carry on, that drawing is kept unchanged, and the new try makes another. A go is saved every second, so if you leave the page it's on the fridge when you come back, though it doesn't resume. Leaving while time is stopped keeps the whole drawing, once.

### What's in view

- **The view** moves in as she whirls round the moon, and shifts as far as it must to show all of her that the whole paper would. While you hold a piece it keeps still, even if she leaves it, and it finds her again as you let go.
- **Speech bubbles** keep clear of the moon, her umbrella, every star, the swing's own included, and her last spiral. In the chat they keep off the two of them too, and his go below him when she's above him. If there's no room in view, a bubble covers as little as it can of the spiral, or failing that of a star. It's drawn over the stars, so none hides its words.
- **The chalk words "Moon here"** are left out while the moon, glow and all, or its outline overlaps them. The box stays.

## What's proved, and what's only tested

The proofs are about site/src/rules. They show that a tick can't hang, but not that it can't stop with an error. Some rules are *checked on every move*, which means that the code refuses a move that would break them, and it's proved that no move gets past that test. That fair moves do happen is only tested: that Grandpa pushes when he can, that pieces don't stick, and that she doesn't freeze in mid-air.

**Her height.** Every move is checked for her height being paid for, for the limits of 92 and 4.3 hands, and for an adjustment's work, to a millionth of a hand. The rest of the rules on pushes, steps and adjustments are proved, except that sending him back for the first push is only tested. It's also proved that he's credited with nothing between pushes, and that the note's sum adds up, with each line within a hand of the account. The formulas for energy and work are only tested, as is her moving like a real pendulum.

**The rope.** Every move is checked for the route, and her distance from the swing's star, being within the rope's length, give or take a ten-thousandth of a hand. Until the rope slips off, it's also checked that no straight stretch cuts a piece. It's proved that the length and the pieces change only toward what you ask, that pieces stay on the paper, and that the route runs from the swing's star to her seat round the pieces that it has caught. The geometry of tangents and winding under those claims is only tested. So are the rope's never jumping a piece, its slack and its sag, and how pieces get round each other and come to rest.

**Turns.** It's proved that a move adds at most one turn over a piece, and only by crossing above its middle. While the rope is caught, every such pass over a piece at rest counts one way or the other, and otherwise she has no turns. The counts change only while she swings, and only a drawing of her on the moon is credited with the moon's. She never climbs or sits without a turn, and takes hold only with the rope on the moon and the energy for its top. It's only tested, in 1,300 random skies, that each move is counted, what a moving piece does to the count, and that she takes hold whenever she should and reaches the very top without a jump.

**The moon, and coming down.** It's proved that unless she's called she sits until exactly bedtime. Meanwhile nothing moves, and her account, pushes, line, portrait and height and the slider's end don't change. It's proved that every go keeps to the 190 and 185 seconds, and ends within four seconds of a call. Grandpa is then back at his place, and she's still, within a fifth of a hand of where the swing hangs and six hands of his chest. It's only tested that the ground is out of reach, that she sinks gently, and that her way down is the same after any stay. So are her patience, the pens, and that nothing else brings her down before she sits.

**Going back.** It's proved that a moment is remembered exactly until it's rubbed out, and that carrying on makes it the present, keeps the earlier ones and forgets the later ones. It's proved that the dotted line's points are exactly where her seat would be after each tick, and that it ends as the rules say. It's only tested that there's a moment for every tenth, that a go matches its kept moves played straight through, and that the page draws that line and carries on with the same moment and plans.

Everything else is only tested. That includes the page's clock and controls, the slider's marks, planning, the hints, the wishes, the titles, the chat, the view, the bubbles, the fridge and all that's drawn. Six recorded goes check that the way she moves doesn't change. The music box is tested to run, and not for how it sounds.

## Known limits

- With two tabs open, "Put it back" can replace a finished drawing with an unfinished one. That happens if you take a drawing down in one tab while its go is under way in the other, and put it back after she's home.
- Stet's pages are experimental, and this one has been tried only in Chromium.

## The code

The rules are in site/src/rules, which has no vars or views. Begin with ride.stet, which takes a go through its phases, and promises.stet, which says what every tick guarantees. They lean on swing.stet, rope.stet, rider.stet, grandpa.stet, turns.stet and scoot.stet. Going back is in history.stet, and the dotted line is in forecast.stet. The drawings are in site/src/art, and the files beside those two folders have the page's state and controls.

Tests are beside what they test. The page's tests share helpers.tests, and going_over.tests and on_the_moon.tests follow her turns and her stay. A spec function or a test's own model may look like the code that it checks. Keep them separate, so that one slip can't change both.

The page uses Stet's look, dialog, toasts, shortcuts and zoomable. It leaves out extra/gestures, which pans a whole picture where each finger here holds its own piece; extra/sortable, since the fridge is in order of date; and extra/data_table, since the note is a sum with nothing to sort or filter.
