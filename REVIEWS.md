# Reviews

## 2027-01-08, at 6dd8186

### Bugs, worst first

Each was seen on the page. For 1 to 4, open a new page, press "Push, Grandpa!" and touch nothing. Go back to the time in the table, put the two outlines where it says, and carry on. Places are in hands from the swing's star. The arrows reach them exactly: a press is five hands, or one with Shift.

| Bug | Time | The moon | The green star |
|-|-|-|-|
| 1 | 49.0 | 3 left, 38 down | 11 right, 53.5 down |
| 2 | 49.0 | 13 left, 53 down | 5 right, 59.5 down |
| 3 | 50.0 | 2 left, 48 down | 14 right, 36.5 down |
| 4 | 59.0 | 62 straight down | 15 right, 52.5 down |

1. **Once over the moon counts as twice.** She passes over the moon once, as her line shows, and sits. That should be "Over the moon!", with no gold star for "Twice over, then sit". She got that star, which is never taken back, and the drawing is titled "Twice over the moon!".
2. **She wins without going over the moon.** She comes at it from the right and bumps its right side, never having been over it. SPEC.md has her sail clean over before she sits, so she should bounce off, as at any other bump. Instead Grandpa said "There she goes!", she scooted under the moon and up to its top, and she got "Sit on the moon" and a drawing titled "Over the moon!".
3. **"Loop over a star" is granted with no loop.** She swings up to the right of the green star and back underneath it, and never passes over any star. The wish should stay open, but it got its gold star.
4. **A star hides her words.** Ten seconds after she sits, the green star is drawn on top of her bubble, and hides the start of "Our house!". The words should be readable, as the owner has asked twice where the moon hid some. The sky can't be moved while she sits, so the star stays where her bubbles go. In random play, a spare star was on some words of the chat in 176 of 2,211 stays, and the swing's own star in 113.
5. **"Put it back" can replace a finished drawing with an unfinished one.** Play five seconds in one tab, and open a second, whose fridge shows that go as "16 hands high, 2 pushes". Take it down there. In the first tab, play three more seconds and bring her down: the fridge now has "19 hands high, 3 pushes". Press "Put it back" in the second tab, while it's still offered. The finished drawing should stay. It was replaced by the one with 2 pushes.

Bugs 1 to 3 aren't one-offs. Among some 55,000 random plans for the moon and one star, she sat in 20,076, and in 236 of those was given more turns than she made. 299 plans earned the loop without one.

### For the owner to decide

- **Grandpa leaves the spot that you chose.** Send him 40 hands to the left before the go, and press "Push, Grandpa!". He walks back to the bottom for the first push, and stays there. It's deliberate, but README.md called it proved that he walks only where he's sent. It now gives the exception.

### What I tried, and found sound

- **The rules, in about 90,000 random goes:** no panic. Where I measured it, she always sat on the moon's very top, never jumped, and stopped dead only when wedged against a piece. The drawn rope kept its length, no bubble covered the moon, and the chat kept off her spiral and both of them.
- **The built page in Chromium, in real time:** shortcuts with the focus in each kind of control, Escape with the slider held, a double click on "Never mind", a held Enter, the saved SVG file, a three-minute go, eight more tries from near its end, and a reload. With no GPU, the frame rate fell from 60 to 30 over the three minutes, and a step of sliding or planning then took about a tenth of a second.
- **In a test tab:** full storage, which is reported and recovers, and 400 random steps.

I didn't try touch, or listen to the music box.
