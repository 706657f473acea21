# Reviews

Nothing below is still open. The three bugs have been fixed, and so have the tap that sank a tower
and the blooms that were overlooked. The owner has decided that the rest stays as it is.

## 2027-01-09, at b0dfaf3
Places are in paces from the middle of the wide plain, rightward and then downward. Unless it says
otherwise, each case was seen in Chromium at 904 by 450, paused as the page opens. The plain is
chaotic, so in the cases that let time run, pause before the first frame.

### What I tried
- **On the page:** Escape, M and the button with dialogs, tooltips and a held key; a double click; a
  GPU lost in the middle of a move; dusk with the focus on the button; a drag that leaves the dial;
  sinking every tower; 150 random steps; and pictures at four sizes of phone and tablet.
- **On the viewer, without the page:** twelve runs of four days of random taps, holds, moves, suns,
  zooms and turns, on both plains. Nothing panicked, the grazers always added up to 45, no day had a
  second move, no move made or lost petals, and the blooms stayed on the plain and apart.
- **The extremes:** twenty towers held up tall, and the suns together, opposite, lowest and highest,
  for three days each. Three blooms always opened, and no dash lasted over 17 seconds.
- I had no real GPU or phone.

### Bugs, worst first
**1. A bloom can vanish while it still has petals, and the day's move can then be spent on nothing.**
- Input: tap (-10, -22) to raise a tower, and wait 15 seconds for it to rise. Play until "night in
  0:29", and pause. No flower is left at (-34, -2). Press M, tap (-34, -2), and tap (-56, 30).
- Right answer: a bloom that has petals shows some, since it "dwindles visibly as it's eaten". Where
  none shows, the first tap misses every bloom and is refused, and the move is kept.
- What it did: it drew the white ring around bare ground, and asked for the new place. The second tap
  used up the move and disabled the button, and nothing appeared at (-56, 30).
- It also happens with the tower at (-14, -18). In these two runs 3 or 4 points of petals were left.
  On the viewer alone, with just the right plots eaten, a bloom showed no flower while it held 140 of
  its 900 points.

**2. Escape doesn't call off a move while a tooltip shows, so the next tap moves the bloom.**
- Input: press M and tap (50, 0). Rest the mouse on the Hurry button for a second, and press Escape.
  Then tap (-14, -30), to raise a tower.
- Right answer: the move is called off and not used up, and a tower rises. The ticket, README.md and
  About all say that Escape calls it off, with no exception.
- What it did: Escape only hid the tooltip. The tap moved the bloom and used the day's move, which
  has no undo.
- A tooltip also comes up by itself. During a move, click Diary and close it with Escape, and the next
  Escape leaves the move under way. The same goes for About, and for letting go of a grazer.

### For the owner to decide
- **A double click on a bloom spends the move.** Press M and click (50, 0) twice, a tenth of a second
  apart. The bloom is put back where it was, and the button is disabled until dawn. README.md allows
  this. Should a bloom that hasn't moved use the move?
- **A bloom that has been eaten up still keeps others away.** Raise a tower at (-8, -26) as above,
  and pause at "night in 0:34". Moving (50, 0) to the bare ground at (-34, -2), beside a herd, is
  refused, and nothing shows why. README.md says so. Should that ground be free?
- **A short hold gives a shorter tower than a tap.** A tap gives a height of 16, and a hold of half a
  second gives 12. Only a hold of about a second or more beats a tap, though README.md and About say
  "hold to make it taller".
- **In a tight gap, a tap with room can be refused.** Moving (50, 0) to (15, 12) is, though a bloom
  there would clear the tower at (22, 4) and the bloom at (8, 2). Blooms only land on plots' corners.
  Of the places with room on that plain, it's about one in 4,000.
- **On a small phone the card can cover the grazer that it describes.** At 568 by 320 it lies over the
  middle of the view, where the followed grazer is kept. The ticket lets the card stay over the plain.
- **Holding M down turns the move on and off** with each repeat of the key.

## 2027-01-09, a second look, at 6763b7c
The code is as it was for the review above, so its two bugs are still open. Places and the window
are as they are there.

### What I tried
- **The proved rules, on the page:** two hurried runs of eight days, one with the red sun raised so
  that most burrowed. The grazers always added up to 45, none came up by day, and all did at night.
  The followed one burrowed just at full heat and learned from it, and its belly held still in its
  burrow and at night. Left alone, the diary matched that of the world run without the page.
- **Input and layout:** the dial at dawn and dusk, a dialog opened in the middle of a drag, a pinch
  with both fingers on one spot, huge turns of the wheel, Caps Lock, larger text, and small windows
  down to 320 by 256.
- **Long runs:** sixty days on each plain without the page, and six on the page with as many towers as
  it would take. Nothing panicked, and the page's memory and the time for a step stayed level.
- **The grazers on a crowded plain,** without the page: 9 or 20 towers under five skies. None stuck
  in the sun on a dash for more than two seconds, or stood stranded in deep shade for a second.
- I had no real GPU or phone, and no browser but Chromium.

### Bugs
**1. In a small window that's wider than it's tall, a grazer's card is squeezed to a sliver, and a
finger can't properly close it.**
- Input: open the page at 360 by 340 with a touch screen, which is about half of a phone's split
  screen. Tap "Follow a grazer".
- Right answer: the card fits in the window, with the grazer's heat, belly and thoughts, and with
  "Stop following", which is a finger's only way to let go.
- What it did: the card was 28 pixels wide and 440 tall, with a word on each line, spilling over the
  plain. Both gauges had vanished. The name and "Stop following" were wholly above the top of the
  window. The view then stays tied to a grazer until the window is enlarged or the page is reloaded.
- The button is also wholly out of the window at 427 by 240, which is 1280 by 720 zoomed to 300%. At
  390 by 370 its cross is out of sight, a swipe doesn't scroll to it, and the opening hint is cut off
  in the same way. At 480 by 270 the card fits.

### For the owner to decide
- **A click on a sun near dusk or dawn can send nearly every grazer underground.** Pause at "night in
  0:01" on day 1, and click the red sun's own disc, 5 pixels from its middle toward the dial's. It
  goes from 5° to 14°, which looks harmless. But at "night in 1:00" on day 2 it's 52° high, not 20°,
  and 42 burrow that day, not 2. The same click at "night in 2:04" on day 2 gives 33, and at "night
  in 1:00" on day 1 it gives 4. README.md says only that the suns "carry on from there". Should the
  dial show how high a sun will climb, or a click without a drag leave it alone?
- **A tap on a grazer that shows through a tower sinks the tower.** Pause at "night in 0:17" on day 1,
  and tap (21, -3), where the Lilac herd is drawn faintly over the stone. No grazer is followed, and
  the tower that shelters them sinks, with no undo. Just then that goes for some 29 of the 45, and
  over the first three days for 6% of their daylight. The code means it, but README.md and About say
  "tap a grazer" with no exception.
- **The more towers there are, the less far a grazer notices a shaded bloom.** It remembers only the
  nearest 14 refuges, which reach about 46 paces with the first nine towers, and about 20 with twenty.
  Without the page, I ran six random plains of twenty towers for six days, and counted the seconds in
  which a bloom had over 200 points in full shade, with five or more cool, hungry grazers within 35
  paces. In 43% of them none of those knew of it, once for 21 seconds on end. With nine towers that
  never happened. README.md tells the viewer to build, and its Limits don't mention this.
- **About half of the dashes for food bring next to nothing.** On the wide plain, left alone for eight
  days without the page, 53 of 113 left the belly less than a point fuller 15 seconds later. With the
  blue sun put on the red one it was 321 of 424. A grazer counts all the food in a refuge, but circles
  its middle wherever the petals lie. Should it walk over to them?
- **While a grazer is followed, a drag doesn't let the viewer look around.** Press G, and drag the
  plain 300 pixels. It slides back within two seconds, even in a pause with the button still down.
