# Between Two Suns

A red sun and a blue one wheel around a plain of lichen. Only the violet ground, where a red shadow
crosses a blue one, is cool enough to rest on. Five herds of round grazers circle inside those
refuges as they drift, which crops loops into the lichen. Each grazer watches the edges, guesses how
long its refuge will last, and learns from its mistakes when to dash for another. At night the
day's loops glow, the burrowed come up, and each herd walks a rosette. A day and a night take about
two and a half minutes.

    stet run      # serves it at http://127.0.0.1:8080, for a browser that has WebGPU
    stet prove    # proves the rules
    stet test     # runs the tests, some of them in Chromium

## What you can do
- **Raise a tower** with a tap on the ground, or hold to make it taller. Tap a tower to sink it.
  The plain holds 20.
- **Move the suns** on the dial, by dragging or with the arrow keys. They carry on from there. You
  can't make one set early, or rise at night.
- **Follow a grazer** with a tap, or with G. You see where it expects its refuge's edges to go, how
  long it gives each refuge that it knows of, and what it's thinking.
- Scroll or pinch to zoom, and drag to look around. P pauses, and H hurries.

## The rules
**Only ground that's hidden from both suns is cool.** It's proved that by day a grazer above ground
cools, and can rest, only in a tick when it feels neither sun, and that otherwise it warms. Working
out what stands between it and each sun is only tested, as is that lichen is cropped only in shade.

**A neighbor's shade is brief.** It's proved to last for four seconds in all, which only the towers'
full shade or the night gives back.

**Grazers predict only from movement that they've seen.** It's proved that the time at which a
refuge is expected to close is just what the last two glances at its edges imply, up to 30 seconds
ahead. So one that's wide enough, and hasn't been seen to narrow, is never expected to close.
Measuring the edges, giving each grazer only its own glances, and the guess at where a refuge is
drifting are only tested.

**No grazer starts a dash that it expects to overheat on, unless staying looks worse.** "Worse" means
that it expects to overheat sooner. That's proved of every dash that can be made. It's also proved
that when it's time to leave, and it knows of a safe route that outlasts staying, it takes a safe
one. Its estimates of each route, and running the one that it chose, are only tested. The estimates
can be wrong, which is the usual way to end up in a burrow.

**Overheated animals burrow until night, and the total never changes.** It's proved that a grazer
burrows exactly when its heat reaches the limit, that it stays in that spot until night, that night
brings them all up, and that those above and below always add up to the same 45.

**They learn.** It's proved that the lesson of overheating or of being caught out makes a grazer
leave earlier, up to six seconds, and that the lesson of arriving cool makes it leave later. When it
draws each lesson is only tested. So is that learning helps: over eight days, on the wide and the
tall plain together, herds that learn bear at least a tenth less heat than herds that don't.

Nothing is proved about the suns' paths, the towers, the motion, the picture or the page. The page's
tests draw it on a software GPU, and look for the shadows, towers, grazers, burrows, lines, dust and
forecasts where they should be. It hasn't been run on a real GPU.

## The code
It's all in site/src. world.stet steps the world, and session.stet runs it in the page.

| Folder | What's in it |
|-|-|
| rules | Heat, forecasts, the choice to dash and learning, in whole numbers, with their claims |
| land | The suns, the towers, their shadows, the refuges and the lichen |
| grazers | Each grazer's memory, mind and gait, and the herds, with the claims on their number |
| viewer | What a person can do, and what the page tells them |
| draw | The shaders. There are no images or meshes |
| page | The canvas, the dial and the panels |

The page uses Stet's look, icons, dialog, tooltips, shortcuts and extra/gestures. It leaves
extra/zoomable, which zooms markup in a frame, because here the GPU's camera does the zooming and a
press has to raise towers too.
