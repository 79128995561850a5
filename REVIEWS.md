# Reviews

## 2027-01-08, at 6dd8186

### Bugs, worst first

Each was seen on the page. For 1 to 4, open a new page, press "Push, Grandpa!" and touch nothing. Go back to the time in the table, put the two outlines where it says, and carry on. Places are in hands from the swing's star. The arrows reach them exactly: a press is five hands, or one with Shift.

| Bug | Time | The moon | The green star |
|-|-|-|-|
| 1 | 49.0 | 3 left, 38 down | 11 right, 53.5 down |
| 2 | 49.0 | 13 left, 53 down | 5 right, 59.5 down |
| 3 | 50.0 | 2 left, 48 down | 14 right, 36.5 down |
| 4 | 59.0 | 62 straight down | 15 right, 52.5 down |

1. **Once over the moon counts as twice.** She passes over the moon once, as her line shows, and sits. That should be "Over the moon!", with no gold star for "Twice over, then sit". She got that star, which is never taken back, and the drawing is titled "Twice over the moon!".
2. **She wins without going over the moon.** She comes at it from the right and bumps its right side, never having been over it. SPEC.md has her sail clean over before she sits, so she should bounce off, as at any other bump. Instead Grandpa said "There she goes!", she scooted under the moon and up to its top, and she got "Sit on the moon" and a drawing titled "Over the moon!".
3. **"Loop over a star" is granted with no loop.** She swings up to the right of the green star and back underneath it, and never passes over any star. The wish should stay open, but it got its gold star.
4. **A star hides her words.** Ten seconds after she sits, the green star is drawn on top of her bubble, and hides the start of "Our house!". The words should be readable, as the owner has asked twice where the moon hid some. The sky can't be moved while she sits, so the star stays where her bubbles go. In random play, a spare star was on some words of the chat in 176 of 2,211 stays, and the swing's own star in 113.
5. **"Put it back" can replace a finished drawing with an unfinished one.** Play five seconds in one tab, and open a second, whose fridge shows that go as "16 hands high, 2 pushes". Take it down there. In the first tab, play three more seconds and bring her down: the fridge now has "19 hands high, 3 pushes". Press "Put it back" in the second tab, while it's still offered. The finished drawing should stay. It was replaced by the one with 2 pushes.

Bugs 1 to 3 aren't one-offs. Among some 55,000 random plans for the moon and one star, she sat in 20,076, and in 236 of those was given more turns than she made. 299 plans earned the loop without one.

### For the owner to decide

- **Grandpa leaves the spot that you chose.** Send him 40 hands to the left before the go, and press "Push, Grandpa!". He walks back to the bottom for the first push, and stays there. It's deliberate, but README.md called it proved that he walks only where he's sent. It now gives the exception.

### What I tried, and found sound

- **The rules, in about 90,000 random goes:** no panic. Where I measured it, she always sat on the moon's very top, never jumped, and stopped dead only when wedged against a piece. The drawn rope kept its length, no bubble covered the moon, and the chat kept off her spiral and both of them.
- **The built page in Chromium, in real time:** shortcuts with the focus in each kind of control, Escape with the slider held, a double click on "Never mind", a held Enter, the saved SVG file, a three-minute go, eight more tries from near its end, and a reload. With no GPU, the frame rate fell from 60 to 30 over the three minutes, and a step of sliding or planning then took about a tenth of a second.
- **In a test tab:** full storage, which is reported and recovers, and 400 random steps.

I didn't try touch, or listen to the music box.

## 2027-01-08, a second review, at 56832b5

The code is as it was at 6dd8186, so the five bugs above are still open. These are new.

### Bugs, worst first

Each was seen on the built page in Chromium, in real time. Open a new page, set the rope and wait for it, press "Push, Grandpa!" and touch nothing. Go back to the time in the table, put the outlines where it says, and carry on. Places are as above.

| Bug | Rope | Time | The moon | The green star |
|-|-|-|-|-|
| 6 | 78 | 79.0 | 13 right, 38 down | 18 right, 32.5 down |
| 7 | 78 | 59.0 | 58 straight down | 4 right, 51.5 down |
| 8 | 78 | 76.0 | 13 right, 36 down | 12 right, 43.5 down |
| 9a | 78 | 86.0 | 18 left, 36 down | untouched |
| 9b | 86 | 124.0 | 19 left, 1 down | untouched |
| 9c | 56 | 76.0 | 43 left, 3 down | untouched |

6. **She winds twice over the moon, and isn't allowed to sit.** She sails over it at 83.3, and again, closer, at 85.2. She meets it at 85.5 with a reach of 59, and its top is at 51. SPEC.md has her wind closer until she's sitting on top, so she should sit. Instead she bounced off and dangled until Grandpa said "I can't reach you". There was no gold star for sitting, and the drawing is "Up with the stars".
7. **Twice over the moon counts as once.** She passes over it at 62.2, under it at 63.1 and over it again at 63.4, all the same way round, and sits. That should earn "Twice over, then sit" and "Twice over the moon!". The wish stayed open, and the drawing is "Over the moon!".
8. **A real loop doesn't earn "Loop over a star".** She passes over the green star at 79.5, under it at 80.5 and over it again at 81.4, and her line spirals right round it and the moon. The wish should be granted, as it is for the loop round both in 7. It stayed open.
9. **The close-up loses her.** The view moves in for her big moment, so she should be in it.
   - a. On her way to "Three times over, then sit!", she's out of the top of the picture for half a second, as she first goes over the moon.
   - b. She's out of the picture for two seconds in all. It shows the moon, and a rope that runs off its edge.
   - c. She sits and says "Hello down there!" with most of her head cut off, until the view eases out.

Bugs 6 to 8 are the reverse of 1 to 3, which gave too much, so try a cure against all six. Among some 58,000 random plans, most with a star near the moon, she sat in 23,314, and in 768 of those was given fewer turns than she made. In 811 more she went over the moon with the rope on it, bumped it with three hands to spare, and never sat. I saw neither with the moon alone. Among 40,000 plans for the moon alone, she was out of view for over a quarter of a second in 353.

### For the owner to decide

- **Leaving just as she sits loses the win from the drawing.** Play the ticket's win, and reload as the gold star appears. The star stays, but the drawing is "Over the rooftops". README.md does say that a go is saved every second, and after that second it's "Over the moon!".

### What I tried, and found sound

- **Touch, as Chromium emulates it, on seven sizes of screen:** two fingers on two pieces, letting go outside the picture, and sliding back. Also a canceled touch on the slider.
- **Mouse and keys:** two buttons at once, a slider dragged back to where it began or disabled in mid-drag, Z after the control with the focus has gone, a capital Z, and keys while a drawing is open.
- **The fridge:** taking down seven drawings and putting them all back, saving one while zoomed in, and leaving and returning by the Back button. With 300 three-minute drawings it loaded in under half a second, and ran at 60 frames a second.
- **The dotted box:** she sat in all of 3,282 tries with the moon inside it, on four lengths of rope, and stayed in view. Just below the "twice!" line she can go over twice too.
- **Bubbles, in 35,000 goes:** none covered the moon or her umbrella, or her spiral while the whole paper was in view.
- **Planning with all four pieces crowded by the rope:** a step took at most 60 ms to work out.

I didn't listen to the music box, or try a real phone or another browser.
