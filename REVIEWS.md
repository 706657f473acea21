# Reviews

## 2027-01-09, at b0dfaf3
Places are in paces from the middle of the wide plain, rightward and then downward. Unless it says
otherwise, each case was seen in Chromium at 904 by 450, paused as the page opens. The plain is
chaotic, so in the cases that let time run, pause before the first frame.

### What I tried
- **On the page:** Escape, M and the button with dialogs, tooltips and a held key; a double click; a
  GPU lost in the middle of a move; dusk with the focus on the button; a drag that leaves the dial;
  sinking every tower; 150 random steps; and pictures at four sizes of phone and tablet.
- **On the viewer, without the page:** twelve runs of four days of random taps, holds, moves, suns,
  zooms and turns, on both plains. Nothing panicked, the grazers always added up to 45, no day had a
  second move, no move made or lost petals, and the blooms stayed on the plain and apart.
- **The extremes:** twenty towers held up tall, and the suns together, opposite, lowest and highest,
  for three days each. Three blooms always opened, and no dash lasted over 17 seconds.
- I had no real GPU or phone.

### Bugs, worst first
**1. A bloom can vanish while it still has petals, and the day's move can then be spent on nothing.**
- Input: tap (-10, -22) to raise a tower, and wait 15 seconds for it to rise. Play until "night in
  0:29", and pause. No flower is left at (-34, -2). Press M, tap (-34, -2), and tap (-56, 30).
- Right answer: a bloom that has petals shows some, since it "dwindles visibly as it's eaten". Where
  none shows, the first tap misses every bloom and is refused, and the move is kept.
- What it did: it drew the white ring around bare ground, and asked for the new place. The second tap
  used up the move and disabled the button, and nothing appeared at (-56, 30).
- It also happens with the tower at (-14, -18). In these two runs 3 or 4 points of petals were left.
  On the viewer alone, with just the right plots eaten, a bloom showed no flower while it held 140 of
  its 900 points.

**2. Escape doesn't call off a move while a tooltip shows, so the next tap moves the bloom.**
- Input: press M and tap (50, 0). Rest the mouse on the Hurry button for a second, and press Escape.
  Then tap (-14, -30), to raise a tower.
- Right answer: the move is called off and not used up, and a tower rises. The ticket, README.md and
  About all say that Escape calls it off, with no exception.
- What it did: Escape only hid the tooltip. The tap moved the bloom and used the day's move, which
  has no undo.
- A tooltip also comes up by itself. During a move, click Diary and close it with Escape, and the next
  Escape leaves the move under way. The same goes for About, and for letting go of a grazer.

### For the owner to decide
- **A double click on a bloom spends the move.** Press M and click (50, 0) twice, a tenth of a second
  apart. The bloom is put back where it was, and the button is disabled until dawn. README.md allows
  this. Should a bloom that hasn't moved use the move?
- **A bloom that has been eaten up still keeps others away.** Raise a tower at (-8, -26) as above,
  and pause at "night in 0:34". Moving (50, 0) to the bare ground at (-34, -2), beside a herd, is
  refused, and nothing shows why. README.md says so. Should that ground be free?
- **A short hold gives a shorter tower than a tap.** A tap gives a height of 16, and a hold of half a
  second gives 12. Only a hold of about a second or more beats a tap, though README.md and About say
  "hold to make it taller".
- **In a tight gap, a tap with room can be refused.** Moving (50, 0) to (15, 12) is, though a bloom
  there would clear the tower at (22, 4) and the bloom at (8, 2). Blooms only land on plots' corners.
  Of the places with room on that plain, it's about one in 4,000.
- **On a small phone the card can cover the grazer that it describes.** At 568 by 320 it lies over the
  middle of the view, where the followed grazer is kept. The ticket lets the card stay over the plain.
- **Holding M down turns the move on and off** with each repeat of the key.
