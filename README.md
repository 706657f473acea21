# Between Two Suns

This is a small world in a browser, to watch and to meddle with. A red sun and a blue one wheel
around a plain of lichen, and five herds of round grazers shelter in the violet refuges where two
shadows cross. Each grazer guesses how long its refuge will last, and learns when to dash for
another. By day they crop loops into the lichen. At night those glow, and each herd walks a rosette.
A day and a night take about two and a half minutes.

The lichen runs out, so herds that are left alone go hungry. It's up to you to bring shade to the
orange blooms, or a bloom to the herds.

## Run it

    stet run      # serves it at http://127.0.0.1:8080, for a browser that has WebGPU
    stet prove    # proves the rules, in about a minute
    stet test     # runs the tests, some of them in Chromium, in about half an hour

## What to try
First open the page in a wide window, and touch nothing until it says "Night 1", which takes under
two minutes. Then press D. The diary has one row:

| Day | Mean belly | Blooms eaten | Burrowings | Leave early by |
|-|-|-|-|-|
| 1 | 61% | 36% | 1 | 0.9 s |

A tall window opens a tall plain, which gives 69%, 55%, 0 and 0.9 s. Now reload, and beat that.

- **Raise a tower** with a tap on the ground, or hold to make it taller. Tap its bare stone to sink
  it.
- **Feed the herds** by raising towers whose shadows cross on a bloom.
- **Move a bloom** with the flower button or M. Tap the bloom, and then its new place.
- **Move the suns** on the dial, by dragging or with the arrow keys.
- **Follow a grazer** with G, or with a tap wherever it shows, even through a tower. You see its
  belly, its thoughts, where it expects its refuge's edges to go, and how long it gives each refuge
  that it knows of.
- **Look around** by dragging, and scroll or pinch to zoom. P pauses, and H hurries.
- **With a keyboard,** Tab to the plain. The arrows move a ring, which slides the view at the
  window's edges. Enter or Space taps or holds there, + and - zoom, and 0 shows the whole plain.

## What is proved, and what is only tested
Each subject links to its rules.

| Subject | It's proved | It's only tested |
|-|-|-|
| [Shade](#shade) | when a grazer warms, cools and can rest | where shadows fall, and when night is |
| [Burrows](#burrows) | when grazers burrow, and that none is lost | where they come up |
| [Glances](#glances-and-forecasts) | that forecasts rest on what was seen | how refuges are found |
| [Dashes](#dashes) | when a grazer may leave, and must | which refuge it prefers |
| [Learning](#learning) | what teaches a grazer | that learning helps |
| [Eating](#eating) | that bellies gain what the ground loses | that all get a turn, and lichen regrows |
| [Hunger](#hunger) | when a grazer dashes for food | which food is in a refuge |
| [Blooms](#blooms) | that their places have room | that they open and show |
| [Moving a bloom](#moving-a-bloom) | that there's one move a day, at most | that two taps do it |
| [Towers and suns](#towers-and-suns) | that towers are limited, and no input touches a grazer | what each input does |
| [Escape](#escape) and [the page](#the-page) | that the diary stays short | all the rest |

The proofs hold for every grazer, weak or not. They use the program's own formulas for shapes and
distances, and its own limits for "hungry" and "weak", and don't say that those are right. Each
covers one step, input, meal or choice, and only tests show that the page puts those together. The
page hasn't been run on a real GPU.

## The rules

### Shade
Proved:
- By day a grazer above ground cools, and can rest, only in a tick when it feels neither sun.
  Otherwise it warms. Day and night are the sky's own.
- It feels a sun unless the shadow of a tower, or of another grazer above ground, covers its place.
- A neighbor's shade lasts for four seconds in all, which only the towers' full shade or the night
  gives back. No grazer shelters behind itself.
- A line is only cropped under a grazer that can rest.

The shape of a shadow and the hours of the night are only tested.

### Burrows
Proved:
- A grazer burrows exactly when its heat reaches the limit, and stays in that spot until night,
  which brings them all up.
- Those above and below ground always add up to the same 45.

It's only tested that each comes up on its spot, or beside a tower that has been raised there.

### Glances and forecasts
Proved:
- Above ground, a grazer glances around four times a second, and takes in every refuge whose middle
  is within its 58 paces of sight, however many towers stand. It counts only the food that's within
  sight too.
- All that it remembers of a refuge comes from its own last two glances at that one. It forgets them
  when it burrows.
- The time that it gives a refuge is just what those glances at the edges imply, up to 30 seconds
  ahead, less the time since the last. Only one that was seen to drift faster than a trot gets less.
  So one that's wide enough, and hasn't been seen to narrow or to outrun it, is expected to last.

Only tested:
- Under any suns, each refuge is real shade, and violet ground away from a tower's foot is in one.
- A glance finds a refuge's edges, drift and petals, so no shaded bloom in sight is overlooked.

### Dashes
Proved:
- No grazer starts a dash that it expects to overheat on, or to a refuge that it expects to find
  closed, unless it expects to overheat sooner by staying. So it only takes a hopeless run from both
  suns, or from a refuge that it expects to close first.
- It judges each dash by its own real heat and belly.
- It judges staying by its forecast for the refuge that it's in. If it's outside them all, or has
  been in the sun for too long, it counts the suns that it feels, but at least one.
- It judges going by the refuge that it then makes for: the sunlit share of the way, the allowance
  that it has learned, and how long that refuge will have left after the run.
- By day, above ground, it thinks four times a second. If it's due to leave and isn't already
  running, it takes a safe route whenever it has had two looks at a refuge that it can safely reach
  and that outlasts staying.
- It never leaves early for scraps. It goes to a refuge that it likes better for its drift, company
  and room, or to more extra food than any belly uses in 30 seconds.

Only tested:
- It works out how far off a refuge is, which safe one it prefers, and when a dash is over. It runs
  just where and when it has chosen to.
- Its estimates can be wrong, which is the usual way to end up in a burrow. Where nothing moves
  they're close, and a lone grazer stays in the shade.
- Hungry or fed, the herds keep together and crop loops, by the figures under [Balance](#balance).

### Learning
Proved:
- Overheating, or finding by day that it has lost the refuge that it had settled in, makes a grazer
  leave earlier, up to six seconds.
- Ending a dash in the refuge that it ran for, with less than a quarter of the heat that it can
  bear, makes it leave later, unless it ran for food. It learns from nothing else.

Only tested:
- On each of nine steady courses, whose refuges close in 8 to 16 seconds, a herd that learns bears
  at least a quarter less heat. Where they close in two to four seconds, learning sometimes hurts.
- Over eight days, on both plains and under six skies together, it bears at least a tenth less.

### Eating
Proved:
- When the herds eat, each plot of ground loses just what the bellies on it gain, so no mouthful is
  eaten twice.
- In its turn a grazing animal gets a mouthful, or less if that's all there is or all it has room
  for. It gets nothing from a plot whose middle is under a tower.
- A belly gains only by day, while its grazer can rest. Otherwise it falls by day above ground until
  it's empty, and holds still at night and in a burrow. So rosettes feed nobody, and nobody starves.

Only tested:
- Every grazing animal gets its turn, and during a day nothing else fills a belly or takes food.
- Each belly starts at 60%, and bare ground grows back evenly over three days.

### Hunger
Under 40% a grazer is hungry. It's proved to set out for food just when all of these hold:
- It's hungry, has cooled right down, and isn't already running.
- It isn't yet due to leave its refuge, so escaping comes first.
- It has had two looks at another refuge with at least a fifth of a belly more food than its own.
  One untouched plot of a bloom has that much, and a refuge's lichen seldom does.
- It expects to get there without overheating, and to find shade.

Only tested:
- A refuge's food is that of the plots in it.
- The more a grazer has been burned, the more it favors the shadiest way to a meal. Company won't
  draw a hungry one to less food.
- Under 10% it's weak. It looks thin, dashes at three quarters of its speed, and allows for that.

### Blooms
Proved:
- At most three places are chosen for blooms, on the plain and clear of the towers and of each
  other.
- No bloom stirs by itself between dawn and dusk.

Only tested:
- Three blooms open at those places with the page and at each dawn, where there's room. Each would
  fill a herd from empty, and all wither at dusk.
- The places are those with the least lichen missing, so ground that has grown back counts as
  untouched. Ties are drawn by lot, with the odds against the corners.
- A bloom with any petals shows a flower, from dawn to dusk. If all of its flowers are small, or
  covered by towers or grazers, the largest is drawn at about full size, in front of them.
- A bloom that has been eaten to the last petal shows nothing, but others still keep clear of it.

### Moving a bloom
Proved:
- At most one bloom moves between one dawn and the next, by daylight, paused or not. No input
  changes the blooms or the food without using up that move, only dawn renews it, and none is under
  way at night.
- One bloom's middle moves to within two paces of the place that was asked for, where it has the
  room that it would need at dawn.
- The plain has as many petals as before, and no plot's lichen changes.
- The move is never spent on a bloom with no petals left, though finding them is only tested.
- Beginning a move, calling it off, and a tap that doesn't finish it leave the world just as it was.
- While one is under way, no tap raises, sinks or follows anything.

Only tested:
- Each dawn does bring a move, and two taps do make it. M or the button calls it off again.
- Beginning one takes the keyboard to the plain, and a line over the title says which tap is wanted.
- The bloom lands on the nearest corner of a plot that has room. That may overlap its old place, and
  even putting it back just there uses the move.
- Its own petals go with it in their pattern, and no others, so a grazed bloom isn't refilled.
- A tap that finds no bloom with petals, or no room, is crossed out, and you can tap again. If the
  chosen bloom is eaten up before it's placed, you're asked for another.
- A hold counts as a tap. A press that's still down when a move begins or is called off does
  nothing.

### Towers and suns
It's proved that the plain never holds more than 20 towers, and that no input changes the hour or a
grazer directly.

Only tested:
- A tap raises a tower of height 16. Where that won't fit it raises the smallest kind, of 11, or
  else is crossed out. A hold starts a new tower from 11, and no tower passes 28.
- A tower that rises in a pause moves the grazers aside when time runs again.
- A sun carries on from where it's put. You can't make one set early, or rise at night.

### Escape
One Escape closes a dialog, or else calls off a bloom's move, or else lets go of a grazer. It does
only one of those, whatever tooltip shows. That's only tested.

### The page
The diary opens by its button or by D. It's proved to hold at most seven rows.

Only tested, on a software GPU:
- The diary has a row for each of the last seven dusks.
- Things are drawn where they should be, even after a pinch, a drag, a key or a turn of the phone.
  Ground that has been eaten bare is brown, and each line has its herd's color.
- The dial is in the status's strip, in view and off the plain, in windows from 568 by 260 up. The
  hint and the card fit from 320 by 240 up.

## Balance
A point is 1% of a belly.

| Rate | |
|-|-|
| A belly falls | 0.13 points a second when it's nearly empty, rising evenly to 0.53 when it's full |
| A grazer eats | up to 8 points a second, petals before lichen |
| A plot, 2 paces square, holds | 0.66 points of lichen |
| A bloom, 12 paces across, holds | 900 points, spread evenly over 32 plots |

These figures are for days 2 to 6, under the suns that the page starts with. The shares are of the
grazers' daylight above ground, and one on bare ground counts as grazing if it's drawing its line.

| Left alone | Tested to be | Wide plain | Tall plain |
|-|-|-|-|
| The mean belly at dusk | from 20% to 50% | 32% | 35% |
| Grazing, in spells of ten seconds or more | at least 50% | 70% | 64% |
| Dashing | at most 20% | 10% | 12% |
| Nearest to one of its own herd | at least 65% | 85% | 80% |
| Burrowings a day | at most 5 | 1.2 | 0.6 |

The last four bounds are tested for days 7 to 12 too, and under five more skies. Herds that are left
alone do well on the first day, are down to 29% or less by the sixth dusk, and stay lean.

A test also builds toward the blooms, with at most one tap in two seconds, and moves none. That
lifts the bellies to 57% and 47%. The lift depends on the sky, so on each plain it's tested to
average at least 15 points over four skies, with at most five burrowings a day.

## Limits
- **Nothing is saved.** A reload starts afresh, and a sunk tower or a moved bloom has no undo.
- **A sun that's lifted a little near dusk or dawn** climbs far higher by midday, and most of the
  herds may burrow.
- **A hold of a third of a second to nearly a second** gives a shorter tower than a tap.
- **A double click on a bloom spends the move,** and a few tight gaps refuse a bloom that would fit.
- **A shortcut that's held down,** such as M or Escape, acts again with each repeat.
- **While a grazer is followed, a dragged view slides back.**
- **The hint and a grazer's card lie over the plain,** at its lower left. Taps pass through the
  hint, which goes at the first one, or when a bloom's move begins. In a small window the card can
  cover its own grazer, or nearly all of the plain. Its name, gauges and button stay in view, and
  the rest scrolls.
- **Many dashes for food gain almost nothing,** since a grazer circles its refuge's middle wherever
  the petals lie.
- **A dash isn't rethought.** A grazer only stops once it's inside, or expects the refuge to be
  gone. So it can run on after it's too hot to get there, and a herd that's too big for a refuge can
  jostle at the edge for twenty seconds. One that turns weak on the way slows at once.
- **Herds can mix.** Several may share a bloom or a refuge, and a hungry straggler won't rejoin its
  herd where there's less food. They gather again at night.
- **The herds know two things by instinct.** They leave the edges of the plain just before dawn,
  even the first. They also know which refuge each of the others is making for, which only sways
  their preference.
- **Forecasts use four axes.** A grazer sees just where the edges are, but watches them move along
  those four. So a long, thin refuge that slants can seem wide enough when it isn't.
- **A crowded plain is more work.** Among twenty towers a tick takes about 2 ms in Chromium.

## The code
It's all in site/src. world.stet steps the world, and session.stet runs it in the page. To read the
claims, start at `World.step`, `Herds.feed` and `Viewer.handle`. proofs/ keeps the proofs that took
a long search.

| Folder | What's in it |
|-|-|
| rules | Heat, forecasts, bellies, the choice to dash and learning, in whole numbers, with their claims |
| land | The suns, the towers, their shadows, the refuges, the food, the blooms and the cropped figures |
| grazers | Each grazer's memory, mind and gait, and the herds, with the claims that tie the rules to them |
| viewer | What a person can do, and what the page tells them |
| draw | The shaders. There are no images or meshes |
| page | The canvas, the dial and the panels |
| helpers | What many tests share: places, time, taps, tabs and pixels |

Each test is beside its subject. The plain is chaotic, so two pass partly by luck: the day-7 picture
in draw/picture.tests, and the six skies in world.tests. Each says how to tell luck from a bug.

The page uses Stet's look, icons, dialog, tooltips, shortcuts, extra/data_table and extra/gestures.
It leaves extra/zoomable, which zooms markup, because here the GPU's camera zooms and a press has to
raise towers too.
