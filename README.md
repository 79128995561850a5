# Once More Over the Moon

A felt-tip toy. Pip swings from a star, Grandpa has only small pushes in him, and you rearrange the sky until she winds over the moon and sits on top. Her path stays behind in marker, and every go is pinned on the fridge, where you can save it as an SVG file.

It's HTML and SVG, written in Stet. Stet's pages are experimental, and this one has been tried only in Chromium.

    stet run --watch    # serves the page, and prints its address
    stet prove --thorough && stet test --thorough --scripts
    stet release        # writes the site to site/dist

## How to play

1. Press **Push, Grandpa!** and drag him up the hill as she gets higher. He pushes best where she's slowest.
2. When a dotted box appears, wait until she swings away, and drag the moon into it. Time slows while you hold the moon or a star.
3. Try the rest of her wishes. Stars bend the rope too, and winding in at the bottom and letting out at the top pumps the swing.

W and S work the rope, and A and D move Grandpa. Tab to the moon or a star to move it with the arrows. **Again!** takes a fresh sheet and puts the sky back. Finished drawings and gold stars are kept in the browser, but a go that's under way is lost on a reload.

## The rules that it keeps

**All her height is earned.** Her energy is kept in an exact account, which the note beside the picture shows.
- Proved: she's never higher than her starting height, his pushes and your adjustments pay for. That includes the last scoot up to the moon's top. It holds because every move is checked against the account, and refused if she can't afford it.
- Proved: a push adds at most 4.3 hands, a twentieth of the longest rope, and he's credited with nothing between pushes. You're credited with nothing while the rope and the sky are already as you asked.
- Proved: the sum that's worked out for the note adds up, and each line is within a hand of the account.
- Only tested: that she moves as a real pendulum does, that a refused move doesn't freeze her in mid-air, that he pushes only when he can reach her, and that winding in rope is worth the work that it takes.

**The rope wraps and unwraps without changing its length, and goes slack when she's too slow.**
- Proved: the amount of rope that's out changes only when you ask. Its route round the moon and the stars never needs more than that, give or take a ten-thousandth of a hand. That too is checked on every move.
- Only tested: finding and measuring the route, that the route never passes through a piece, where the rope goes slack, and that the drawn rope, sag and all, measures its true length. The sag is only drawn, so it can pass behind a piece without catching.

**She always comes down safely to him.** The rope slips off whatever it's on, and she floats down under her umbrella. That happens after she has waved, when you call her, after 15 seconds with no push or adjustment, or when the pens run dry after three minutes.
- Proved: whatever you do, a go ends within 190 seconds of the swing's own time, with Grandpa back at his place under the star.
- Only tested: that she sinks gently, stays clear of the ground, and ends in his reach.

The proofs don't rule out a panic. The hints, the wishes, the marker, the fridge and everything that the page draws are only tested. The music box is tested to run, and not for how it sounds.

## The code

site/src/rules has the rules, with no vars or views. Begin with ride.stet, which plays out a go by way of swing.stet, rope.stet and rider.stet. site/src/art has the drawings, and the files beside those two folders have the page's state and controls.

The page uses Stet's look, dialog, toasts, shortcuts and zoomable. It leaves out extra/gestures, which pans a whole picture where each finger here holds its own piece; extra/sortable, since the fridge is in order of date; and extra/data_table, since the note is a sum with nothing to sort or filter.
