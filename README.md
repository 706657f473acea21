# Between Two Suns

A red sun and a blue one wheel around a plain of lichen. Only the violet ground, where a red shadow
crosses a blue one, is cool enough to rest on. Five herds of round grazers circle inside those
refuges as they drift, which crops loops into the lichen. Each grazer watches the edges, guesses how
long its refuge will last, and learns from its mistakes when to dash for another. At night the
day's loops glow, the burrowed come up, and each herd walks a rosette. A day and a night take about
two and a half minutes.

The lichen runs out, and herds that are left alone go hungry. Each dawn three orange blooms open,
and it's up to you to bring shade to them, or to carry one to the herds.

    stet run      # serves it at http://127.0.0.1:8080, for a browser that has WebGPU
    stet prove    # proves the rules
    stet test     # runs the tests, some of them in Chromium

## What you can do
- **Raise a tower** with a tap on the ground, or hold to make it taller. Tap a tower's bare stone to
  sink it. The plain holds 20.
- **Move the suns** on the dial, by dragging or with the arrow keys. They carry on from there. You
  can't make one set early, or rise at night. The dial is in the status's strip, clear of the plain.
- **Follow a grazer** with a tap, even where it shows through a tower, or with G. You see where it
  expects its refuge's edges to go, how long it gives each refuge that it knows of, its belly, and
  what it's thinking.
- **Feed the herds** by raising towers whose shadows cross on a bloom. Brown ground has been eaten
  bare, and each line has the color of the herd that cropped it.
- **Move a bloom,** once a day, with the flower button or M. Tap a bloom, and then its new place.
  A line over the title says which tap is wanted. Escape, M or the button calls it off.
- **Read the diary** with its button, or with D. It has a row for each of the last seven dusks.
- Scroll or pinch to zoom, and drag to look around. P pauses, and H hurries.
- **With a keyboard,** Tab to the plain. The arrows move a ring, which slides the view at the
  window's edges. Enter or Space taps or holds there, + and - zoom, and 0 shows the whole plain.
  Beginning a bloom's move takes you to the plain, with no need to Tab.

## The rules
The proofs below hold for every grazer, weak or not. They share two gaps, which only tests cover:
- They use the program's own formulas for shapes and distances, and its own limits for "hungry" and
  "weak". None says that those are right.
- They're about a step of the world, an input, a meal or a choice. None says that the page puts those
  together properly, or draws what has happened.

**Only ground that's hidden from both suns is cool.** It's proved that by day a grazer above ground
cools, and can rest, only in a tick when it feels neither sun, and that otherwise it warms. It feels
a sun unless the shadow of a tower, or of another grazer above ground, covers the place where it
stands. Day and night are the sky's own, and a bite of lichen only ever ends under a grazer that can
rest. The shape of a shadow, and the hours of the night, are only tested.

**A neighbor's shade is brief.** It's proved to last for four seconds in all, which only the towers'
full shade or the night gives back, and that no grazer shelters behind itself.

**Grazers predict only from movement that they've seen.** It's proved that all that a grazer
remembers of a refuge comes from its own last two glances at that one, taken a quarter of a second
apart with its middle in sight, and that it forgets them when it burrows. The time that it gives a
refuge is just what those glances at the edges imply, up to 30 seconds ahead, less the time since
the last. Only a refuge that was seen to drift faster than a trot gets less. So one that's wide
enough, and hasn't been seen to narrow or to outrun it, is expected to last. Finding the refuges,
measuring their edges, and where a drift will take them are only tested. The tests check, under any
suns, that each refuge is real shade and that violet ground away from a tower's foot is in a refuge.

**No grazer overlooks a shaded bloom.** However many towers stand, it's proved that a glance takes in
every refuge whose middle is within its 58 paces of sight. Finding the refuges and their petals is
only tested, as over six days among twenty towers.

**No grazer starts a dash that it expects to overheat on, unless staying looks worse.** "Worse" means
that it expects to overheat sooner. The same goes for a dash to a refuge that it expects to have
closed when it gets there. It's proved of each new dash, and so is what goes into it:
- The heat is the grazer's real heat.
- Staying is judged by its forecast for the refuge that it's in. It has none if it's outside them
  all, or has been in the sun for too long, and then it counts the suns that it feels, but at least
  one.
- Going is judged by the refuge that it then makes for: the sunlit share of the way, the allowance
  that it has learned, and how long that refuge will have left after the run.
- So it only takes a hopeless run from both suns, or from a refuge that it expects to close first.

It's also proved that a grazer leaves when it should. By day, above ground, it thinks four times a
second. If it's due to leave and isn't already running, it takes a safe route whenever it has had two
looks at a refuge that it can safely reach and that outlasts staying.

These are only tested: how far it thinks it is from a refuge, which safe one it prefers, that it runs
just where and when it has chosen to, and when a dash is over. Its estimates can be wrong, which is
the usual way to end up in a burrow. Where nothing moves, tests check that they're close, and that a
lone grazer stays in the shade.

**Overheated animals burrow until night, and the total never changes.** It's proved that a grazer
burrows exactly when its heat reaches the limit, that it stays in that spot until night, that night
brings them all up, and that those above and below always add up to the same 45. It's also proved
that none of the viewer's inputs changes the hour or a grazer directly, and that the plain never
holds more than 20 towers. Where a grazer comes up is only tested: on its spot, or beside a tower
that has been raised there. A tower that rises in a pause moves the grazers aside when time runs
again.

**They learn.** It's proved that overheating, or finding by day that it has lost the refuge that it
had settled in, makes a grazer leave earlier, up to six seconds. Ending a dash in the refuge that it
ran for, with less than a quarter of the heat that it can bear, makes it leave later, unless it ran
for food. It learns from nothing else. That learning helps is only tested, in two ways:
- On each of nine steady courses, where one refuge after another closes in 8 to 16 seconds, a herd
  that learns bears at least a quarter less heat than one that doesn't. Where they close in two to
  four seconds, learning sometimes hurts.
- Over eight days, on both plains and under six skies together, herds that learn bear at least a
  tenth less heat. One sky isn't enough to judge by, because a herd's luck with the blooms can
  outweigh what it has learned. Those six give 13% less, and six more gave 21%.

**A belly gains exactly what the ground under it loses.** The ground is kept in plots. It's proved
that when the herds eat, each plot loses just what the bellies on it gain, so no mouthful is eaten
twice. When its turn comes, a grazing animal gets a mouthful, or less if that's all there is or all it
has room for, and nothing from a plot whose middle is under a tower. It's proved that a belly gains
only by day while its grazer can rest, that it otherwise falls by day above ground until it's empty,
and that it holds still at night and in a burrow. So the night's rosettes feed nobody, and nobody
starves.

It's only tested that every grazing animal gets its turn, and that during a day nothing but eating
fills a belly or takes food from the ground. It's also only tested that each belly starts at 60%, and
that bare ground grows back evenly over three days.

**Under 40% a grazer is hungry, and dashes for food that's worth the run.** That means a refuge with
at least a fifth of a belly more food than its own. One untouched plot of a bloom has that much, and
a refuge's lichen seldom does. It's proved that a grazer sets out for food just when all of these hold:
- It's hungry, has cooled right down, and isn't already running.
- It isn't yet due to leave its refuge, so escaping comes first.
- It has had two looks at another refuge with that much more food, counting only what was within its
  sight at its last glance.
- It expects to get there without overheating, and to find shade.

Which plots are in a refuge is only tested, and so are two preferences: the more it has been burned,
the more it favors the shadiest way to a meal, and company won't draw a hungry one to less food.

**Hungry or fed, the herds keep together and crop loops.** It's proved that no grazer chooses to
leave a refuge early for scraps: it goes to one that it likes better for its drift, company and
room, or to more extra food than any belly uses in 30 seconds. How much it likes a refuge is only
tested, and so is that the herds then do keep together, by the figures under Balance.

**Under 10% it's weak.** It looks thin, dashes at three quarters of its speed, and allows for that.
It's proved to judge each dash by its own belly. The three quarters are only tested.

**Three blooms open with the page and at each dawn.** It's proved that at most three places are
chosen, on the plain and clear of the towers and of each other. It's only tested that the blooms then
open at those places, that they're the least grazed, that three open where there's room, that each
would fill a herd from empty, and that they wither at dusk. "Least grazed" goes by the lichen that's
missing, so ground that has grown back counts as untouched. Ties are drawn by lot, with the corners
last.

**At most one bloom moves between one dawn and the next,** by daylight, paused or not. It's proved
that no input changes the blooms or the food without using up the day's move, that only dawn renews
it, that no move is under way at night, and that no bloom stirs by itself between dawn and dusk. It's
also proved that:
- A move shifts one bloom's middle to within two paces of the place that was asked for, where it has
  the room that it would need at dawn. So it's wholly on the plain, and clear of the other blooms.
- The plain has as many petals after a move as before, and no plot's lichen changes.
- The move is never spent on a bloom that has no petals left, though finding them is only tested.
- Beginning a move, calling it off, and a tap that doesn't finish it leave the world just as it was.
- While one is under way, no tap raises, sinks or follows anything.

These are only tested:
- Each dawn does bring a move, and two taps do move the chosen bloom to where the second one points.
- It lands on the nearest corner of a plot that has room, if there's one within two paces. That may
  overlap its old place, and even putting it back just there uses the move.
- Its own petals go with it, and no others, so a grazed bloom isn't refilled. They keep their pattern,
  and wither at dusk.
- A tap that misses every bloom, or finds no room, is crossed out, and the viewer can tap again. A
  bloom that has been eaten to the last petal shows nothing and can't be picked, but others still
  keep clear of it. If the chosen one is eaten up before it's placed, the viewer is asked for another.
- A bloom with any petals shows a flower, from dawn to dusk. If all of its flowers are small, or
  covered by towers or grazers, the largest is drawn at about full size, and in front of them.
- During a move a hold counts as a tap. A press that's still down when a move begins or is called
  off does nothing more.
- One Escape closes a dialog, or else calls off a move, or else lets go of a grazer, and does only
  one of those, whatever tooltip shows.

Nothing else is proved about the suns' paths, the towers, the motion, the diary, the picture or the
page. The page's tests draw it on a software GPU, and look for the shadows, towers, grazers, burrows,
lines, bare ground, blooms, dust and forecasts where they should be, and for the plain after a pinch,
a drag, a key or a turn of the phone. They move a bloom by mouse, key and finger, and check that the
dial is in view and off the plain in 144 windows, from 568 by 260 up, and that the hint and the card
fit in 90, from 320 by 240 up. Other tests check that a tap follows a grazer wherever one is painted.
It hasn't been run on a real GPU.

## Balance
A point is 1% of a belly.

| Rate | |
|-|-|
| A belly falls | 0.13 points a second when it's nearly empty, rising evenly to 0.53 when it's full |
| A grazer eats | up to 8 points a second, petals before lichen |
| A plot, 2 paces square, holds | 0.66 points of lichen, which grow back in 465 seconds |
| A bloom, 12 paces across, holds | 900 points, spread evenly over 32 plots |

These figures are averaged over the second to the sixth dusk. The test's builder taps at most once
in two seconds, to raise a tower between a bloom and a sun or to sink one that it raised. It moves no
bloom.

| Plain | Left alone: belly | Burrowings a day | With a builder: belly | Burrowings a day |
|-|-|-|-|-|
| Wide | 32% | 1.2 | 57% | 2.0 |
| Tall | 35% | 0.6 | 47% | 2.2 |

These are shares of the grazers' daylight above ground, when they're left alone. A grazer on bare
ground counts as grazing if it's drawing its line.

| | Tested to be | Wide, days 2 to 6 | 7 to 12 | Tall, days 2 to 6 | 7 to 12 |
|-|-|-|-|-|-|
| Grazing, in unbroken spells of ten seconds or more | at least 50% | 70% | 70% | 64% | 60% |
| Dashing | at most 20% | 10% | 11% | 12% | 14% |
| With one of its own herd as its nearest neighbor | at least 65% | 85% | 80% | 80% | 75% |
| Burrowings a day | at most 5 | 1.2 | 1.5 | 0.6 | 2.8 |

Both tables are for the suns that the page starts with, and the plain is chaotic. The second one's
bounds are also tested with the suns turned five other ways. The builder's lift depends more on the
sky, so on each plain it's tested to average at least 15 points over four skies. In 24 runs under
twelve skies, herds left alone had 23% to 42%, and the builder added 21 points on average, but from 10
to 31, and under 15 in five runs. Under the page's own suns, herds that are left alone do well on the
first day's untouched lichen, are down to 29% or less by the sixth dusk, and stay lean.

## Limits
- **Nothing is saved.** A reload starts afresh, and a sunk tower or a moved bloom has no undo.
- **A dash isn't rethought.** A grazer only stops once it's inside, or expects the refuge to be gone.
  So it can run on after it's too hot to get there, and a herd that's too big for a refuge can jostle
  at the edge, still dashing, for twenty seconds. One that turns weak on the way slows at once.
- **Herds can still mix.** Several may share a bloom or a refuge, and a hungry straggler won't rejoin
  its herd where there's less food. They gather again at night.
- **The herds know by instinct that dawn is coming.** They leave the edges of the plain just before
  it, even on the first night. They also know which refuge each of the others is making for, which
  only sways the refuge that they prefer.
- **The hint and a grazer's card lie over the plain,** at its lower left. Taps pass through the hint,
  which goes at the first one, or when a bloom's move begins. In the smallest windows the card covers
  nearly all of the plain. Its name, gauges and button stay in view, and the rest scrolls.
- **A crowded plain is more work.** Among twenty towers a grazer weighs some 66 refuges, against 14
  among the first nine, so a tick takes about 2 ms in Chromium. A followed one has a ring on each.
- **Forecasts use four axes.** A grazer sees just where the edges are, but watches them move along
  those four. So a long, thin refuge that slants can seem wide enough when it isn't.

## The code
It's all in site/src. world.stet steps the world, and session.stet runs it in the page. To read the
claims, start at `World.step`, `Herds.feed` and `Viewer.handle`. proofs/ keeps the proofs that took a
long search.

| Folder | What's in it |
|-|-|
| rules | Heat, forecasts, bellies, the choice to dash and learning, in whole numbers, with their claims |
| land | The suns, the towers, their shadows, the refuges, the lichen and the blooms |
| grazers | Each grazer's memory, mind and gait, and the herds, with the claims that tie the rules to them |
| viewer | What a person can do, and what the page tells them |
| draw | The shaders. There are no images or meshes |
| page | The canvas, the dial and the panels |

The page uses Stet's look, icons, dialog, tooltips, shortcuts, extra/data_table and extra/gestures. It
leaves extra/zoomable, which zooms markup in a frame, because here the GPU's camera does the zooming
and a press has to raise towers too.
