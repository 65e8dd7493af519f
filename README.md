# The Wood Ants' Suburbs

One colony of wood ants, in many mounds, drawn in the browser by WebGPU. Workers fetch honeydew from
aphids in the trees, or from a neighboring mound that has more to go round, and wear roads as they
go. Tended aphids drain their tree in a few minutes. So crowded mounds bud toward fresh trees, idle
ones are abandoned, and the settlement creeps through the forest, leaving mossy humps and faint
roads behind.

    stet run      # serves it at http://127.0.0.1:8080
    stet prove    # proves the claims
    stet test     # runs the tests, which takes a few minutes and needs Chromium

## What you can do
- **Encourage aphids** on a tree, or **open a clearing**, and settlers will trek there, usually
  within half a minute. That takes a mound of at least 146 ants, so a dwindled colony won't answer.
  Aphids tempt them for 105 seconds, and a clearing for 120. There also has to be food nearby, room
  for a mound with none there already, and fewer than 32 mounds and ruins in the forest.
- **Fell** a mound's trees and watch it lean on its neighbors, or **plant** new ones.
- **Tap a mound** to see its figures, and to pick out its own workers from the crowd.
- Drag, scroll or pinch to look around, pause, or run at up to 12 times the speed. The field guide
  lists the keys, and can start a new forest.

The page opens paused if your device asks for reduced motion. Nothing is saved. Day and night are
only for the viewer, and make no difference to the ants.

## The rules that it keeps
The colony's books are whole numbers, which only site/src/life/colony.stet can change. These are
**proved** of the books:
- A worker takes food from another mound only if it has more for each resident than her own. If it
  has, and her jaws are free, she takes exactly one drop. A ruin has no residents, so it counts as
  better stocked while it has any food. She can put food down only in her own home, and can't move
  house while she carries it.
- Founding a mound moves one existing ant and one of her old mound's needles, and never empties that
  mound of ants. Each settler who follows takes one more needle, if there's one to take. No move
  creates an ant, a needle or a drop of food.
- Every ant has exactly one home, which is never a ruin, and each mound's count of residents is
  right. A settler belongs to her new mound from the moment that she moves in the books, which she
  does before she has walked there.
- There are always 16,000 needles, between the forest floor, the mounds and the ants' jaws. Every
  drop that's been harvested is in a mound, being carried, or counted as eaten or spoiled.
- There are always from 60 to 2,400 ants, and hatching one costs its mound two drops.

It's also proved that the world has as many workers as the books have ants, that a worker's step
changes no other ant's home or load, and that using a tool doesn't change the books.

The rest is **only tested**: that ants walk to the tree or mound that they take from, and find their
way home; when and where mounds bud or are abandoned; aphids, sunlight, roads and the tools; and
that three forests each thrive and creep for twenty minutes. A colony that's cornered by drained
trees can dwindle to its last few dozen before it recovers.

The page's tests look in the picture for roads old and new, mounds, ruins, ants and their loads,
trees, shadows, clearings, flowers, toadstools, butterflies and fireflies, and read the page's
figures. Sunbeams, logs and the other plants are drawn in those tests, but aren't looked for. It has
only been run on Chromium's software GPU.

## The code
| In site/src | |
|-|-|
| life/ | The world, with nothing about drawing. Start with world.stet, and then worker.stet. |
| look/ | The shaders. scene.stet draws each layer in turn. There are no images or meshes. |
| page/ | The frame loop in session.stet, the camera, the controls and the panels. |

The page uses Stet's look, icons, dialog, toasts, tooltips, shortcuts and gestures, and the zooming
rules from extra/zoomable. It leaves out the `Zoomable` view, which would enlarge the canvas's pixels
instead of drawing the forest closer, and its buttons, since those here share a group with two more.
