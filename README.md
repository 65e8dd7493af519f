# The Wood Ants' Suburbs

One colony of wood ants, in many mounds, drawn in the browser by WebGPU. Workers fetch honeydew from
aphids in the trees, or from a neighboring mound that has more to go round, and wear roads as they
go. Tended aphids drain their tree in a few minutes. So crowded mounds bud toward fresh trees, idle
ones are abandoned, and the settlement creeps through the forest, leaving mossy humps and faint
roads behind.

    stet run      # serves it at http://127.0.0.1:8080
    stet prove    # proves the claims
    stet test     # runs the tests, which takes a few minutes and needs Chromium

## What you can do
- **Encourage aphids** on a tree, or **open a clearing**, and settlers will trek there, usually
  within half a minute. That takes a mound of at least 146 ants, so a dwindled colony won't answer.
  Aphids tempt them for 105 seconds, and a clearing for 120. There also has to be food nearby, room
  for a mound with none there already, and fewer than 32 mounds and ruins in the forest.
- **Fell** a mound's trees and watch it lean on its neighbors, or **plant** new ones. A seedling
  is refused within 70 units of a mound, or of a place where settlers are about to found one.
- **Tap a mound** to see its figures, and to pick out its own workers from the crowd. Its card says
  who feeds it and whom it feeds, and a neighbor's name there opens that one's card.
- **Press "Send for food"** on a living mound's card, even during a pause, and its next 20 workers
  out each go for a drop from the neighbor that holds the most.
- **Press "Supplies", or S,** for a map of who feeds whom. While it's on, aim Aphids or Fell at a
  tree, by mouse or keys, to see who depends on that tree.
- Drag, scroll or pinch to look around, pause, or run at up to 12 times the speed. The field guide
  lists the keys, which can aim and use the tools too, and can start a new forest.
- A tap on a panel uses no tool, and the tool's ring doesn't show there. You can drag and zoom from
  any sign, the title panel and the hint, and the keys can aim behind any sign or panel.

The page opens paused if your device asks for reduced motion. Nothing is saved. Day and night are
only for the viewer, and make no difference to the ants. The camera follows the colony until you
move it, and if the colony doesn't fit in the window, it stays with most of the ants. It rests
during a pause, unless you turn "Follow the colony" on, when it jumps straight there.

## The rules that it keeps
- **A new mound has 50 seconds of grace,** from when its first settler gets there, however short the
  walk. Until they're up, it isn't given up as idle, lonely or too small. A mound that buds has 50
  seconds from then too. Its waits before it buds or answers a lure run from its founding, or from
  when it last budded.
- **A mound in a clearing is content to have no neighbor,** if it's within the 170 units that were
  cleared, for the six minutes that the clearing lasts. It's still given up if it's idle, or has
  fewer than 45 ants. Clearing again within 57 units of a clearing's middle renews that one where it
  is.
- **"Start a new forest" asks first,** and says that this forest will be lost. The choice that keeps
  it has the focus, and Escape keeps it too.
- **A rare collapse or standstill is acceptable.** Nothing steps in to prevent one.
- **A seedling keeps 70 units from a mound's middle,** whatever the mound's size. So a very big mound
  may grow around a trunk.
- **Food and needles pass between mounds only when an ant carries them.**
- **A worker takes food only from a mound that's better stocked for each resident than her own,**
  even if you sent her. "Send for food" goes by drops alone, since that nearly always serves a hungry
  mound. So it can pick a neighbor that has less to go round than your mound, and whoever finds it so
  comes home empty.
- **One press sends at most 20 workers,** all from that mound, and all to the mound or ruin within
  reach that held the most drops at that moment. Ties go in alphabetical order. Settlers go first,
  and don't count. A worker who's home and out again before the last has left counts again. The
  button counts down, and can't be pressed until that's over. Those who haven't set out aren't sent
  once the neighbor has run out, however briefly, or their mound is abandoned. Nobody is called back.
- **Being sent changes no habits.** A worker keeps her usual tree or neighbor, which is where the
  cards still count her as foraging, and no nestmate follows her. A forest in which you never press
  the button, or are only told that no neighbor has any food, runs as if there were none.
- **Every drop that's brought home is counted once,** as it's put down, for the mound that got it and
  the tree or mound where it was picked up, whatever has become of that since. Every supply figure
  is the exact count for the forest's last 60 whole seconds.
- **The cards and the map agree.** A card lists every neighbor in each direction, with the largest
  first and ties in alphabetical order. The map has an arrow where one way beats the other by 5
  drops or more, and a line where a tree gave 5 or more. With a card open, it has only that mound's.
  No label covers a sign, and taps go through the map.
- **Looking changes nothing in the forest.** The map starts off, and then stays as you set it, even
  in a new forest.
- **A ruin has a sign and a card** until its last drop and needle are gone. Only its sign says
  "(ruin)". It isn't one of the "Mounds", the camera doesn't follow it, and a tap on its hump uses
  the tool. Once it has gone, cards and trees' notes list it as "(gone)" until its deliveries are a
  minute old, and it has no arrow or line. A later mound inherits nothing, even if it has the same
  name.
- **A drag or a pinch never changes the forest,** and opens no card, wherever the other finger is.
- **One tap does one thing at most.** A tap on a mound opens its card, and presses nothing on it.
- **The camera keeps the colony in view.** Count the residents of the mounds whose middles are in the
  window. While it follows, that's never under half of what a view of its size could hold for over
  20 of the forest's seconds. It glides, and leaves one group only for another that's clearly bigger.
- **Fell and Aphids act on the standing tree whose trunk or crown is drawn in front,** even with a
  mound behind it, and the ring and the tree's note show that same tree. Its outline is smooth and
  has no gaps between leaves, so it can be up to 8 units out, which is about an ant's length. Where
  no tree is drawn, a tap opens the card of a mound that's there, or else takes a tree that it only
  just missed. With Clearing or Plant, a mound always takes the tap.
- **The sight stays where the keys put it** until you move the mouse over the forest or off it, or
  click there. A finger, the wheel, or something that passes under a mouse that's lying still doesn't
  take the aim. The keys aim from where the mouse is, even if that's on a sign.
- **The field guide opens at its top.** The arrow keys scroll it, Tab reaches its buttons, and Escape
  closes it, as Enter does until you've gone to a button.

## Known limits
The first three can cost trees.
- A tap or U while the page has no GPU is saved up, and uses the tool when the GPU comes back.
- A double click on a card can reach the forest, if the first click closes or shortens the card.
- A tree that's felled during a pause looks standing until you play, so a second tap can fell another.
- Tab goes to signs that are out of the window, and the camera doesn't go to them.
- With the focus on a card's rows, the arrow keys scroll them and move the forest too.
- In a very short window, a card shows one row at a time, or none.
- Nothing tells you when workers whom you sent for food come home empty.
- On a tablet with no mouse, the sight stays once you've aimed by keys.
- The camera counts the whole window, so it can leave a big mound behind the title panel.

## What's proved, and what's tested
The *books* are the colony's counts of ants, food and needles, which only site/src/life/colony.stet
can change. The forest takes ten *steps* a second. In a step each worker has one *turn*, and every
tenth step ends with the *upkeep*: meals, rot, hatching, burials and each mound's plans. A neighbor
is *within reach* if it's less than 380 units away.

These are **proved** of food and needles:
- A worker takes food from another mound only if it has more for each resident than her own, it's
  within reach of her home, and she's standing at it. She then takes exactly one drop. A ruin has no
  residents, so it counts as better stocked while it has any food.
- **Food and needles pass between mounds only when an ant carries them.** In her turn, a worker may
  pick up one thing, put one down or move house, and only as she leaves home or gets somewhere. The
  upkeep harvests nothing, adds no food or needles to a mound, and hands no ant a load. Any other way
  of moving a drop or a needle between mounds during a step fails a proof, whatever it's called.
- A mound gains food or needles only when one of its own ants is there and puts down her load. So a
  new mound has no needle until a settler arrives.
- A drop is harvested just when a tree gives one up, to a worker who's climbing it.
- There are always 16,000 needles, between the forest floor, the mounds and the ants' jaws. Every
  drop that's been harvested is in a mound, being carried, or counted as eaten or spoiled.
- In a second, meals and rot cost a mound or a ruin at most a drop for every hundred residents, a
  fiftieth of its food and needles, and two more of each for rounding.

These are **proved** of the ants and their homes:
- Every ant has exactly one home, which is never a ruin, and each mound's count of residents is
  right. If she's indoors, it's in her home. A settler belongs to her new mound from the moment that
  she sets out.
- Founding a mound moves one existing ant and one of her old mound's needles, and never empties that
  mound of ants. Each settler who follows takes one more needle, if there's one to take. No move
  creates an ant, a needle or a drop, and nobody moves house while she carries food.
- There are always from 60 to 2,400 ants. Hatching one costs its mound two drops. An ant is buried
  only indoors, and only once her time is up.
- A worker's turn never changes another ant's home or load.
- Unless she's a settler or you've sent her, a worker sets out only for needles, or for a place on her
  mound's list. When that list is drawn up, it has just the standing trees within 220 units, and the
  mounds within reach, including ruins with food.
- A new mound's grace starts just when the first of its own ants comes in, and no ant starts it again.
  The mound doesn't decide to give up before then, or the next 50 times that it makes its plans. That
  it makes them once a second is only tested, over ten minutes in each of three forests.
- Using a tool changes no ant, no mound and nothing in the books.

These are **proved** of the figures:
- The page's figures start from the books' numbers of ants, mounds, food and needles. A mound that has
  no neighbor has no visitors.
- Each drop that's put down at home is recorded once, for that mound and for the tree or mound where
  it was picked up. Nothing else in a step records one, and no tool does. A later mound is never
  taken for an earlier one.
- A drop joins the supply figures when its second ends, and leaves them 60 seconds later.
- A card's "From trees" and "From neighbors" add up to the drops recorded for that mound. Its two
  lists, and a tree's, have every mound that they should, with its exact count, largest first and then
  by name. A card's lists add up to their totals, and what one card gave is what the other got.
- Among the mounds, ruins and trees that it's given, the map has an arrow just where one way leads by
  at least 5 drops, with that lead, and a line just where a tree gave at least 5.

It's only tested that the map is given every tree, in its right place, and shows just the open card's
arrows and lines. So are the rows' names, "(gone)", and that a felled tree's drops have left the
figures before a seedling takes its place.

These are **proved** of "Send for food":
- A press on a living mound that isn't already fetching picks the neighbor within reach that has the
  most drops, with ties by name, and leaves 20 to go. That's all that it changes. Any other press, or
  one that finds no neighbor with food, changes nothing.
- Only a press starts a count, raises one or changes its neighbor. A new mound inherits none.
- While any are to go, each worker who leaves that mound and isn't a settler heads for that neighbor,
  and takes one off the count. Nobody else is sent.
- She doesn't turn back by herself until she's there. She then takes one drop if it's still the same
  mound and is better stocked than her own, and otherwise takes none.
- The count ends early only if the neighbor has no food or the mound has no ants. It ends at once if
  a worker takes the last drop, and otherwise as that second ends.

It's only tested that settlers go first, and that a worker keeps her habits. So is that a forest with
no press runs as it used to, by comparing three with a record of them at second 1,200.

It's also **proved** that "Start a new forest" goes ahead only after you've said yes to a question.
That nothing else restarts the forest isn't proved, though losing the GPU is tested.

**Where the proofs stop.** They say what may happen, and not that it ever does, and they don't rule
out a panic. They say where an ant is standing, by a measure of distance that's only tested, and not
how she got there. Apart from that yes, they stop short of the page: what it draws and says, when it
brings its figures up to date, and what its buttons, taps and keys do are only tested.

**Left to a reader.** Today's code does neither of the first two, but no proof would stop it.
- New code in the upkeep could throw away a living mound's food, or move an ant who carries nothing.
  So it could call back a worker whom you've sent.
- Between steps, the books or the record of drops could be changed by `World.run_for`, or by a
  function in world.stet that isn't a method on a world, such as `World.established`. The compiler
  keeps those from the methods of `Colony` that are listed in site/src/app.stet, but not from a new
  one that loads an ant, nor from a plain function in colony.stet.
- The claims about a step rest on deeds.stet, `Worker.accounts_for`, `Worker.keeps_ledger_true` and
  `Worker.goes_as_sent`, so a reader has to agree that those describe a fair turn.

The rest is **only tested**: that ants go on foot, get where they're going and find their way home;
that lists are drawn up each second, and ruins do get stripped; when and where mounds bud or are
abandoned, and the count of each; that nine in ten outposts in distant clearings last two minutes;
the limits on tempting settlers; that no tree stands within 65 units of a mound's middle, though a
big mound is wider than that; how fast ants eat, age and hatch; aphids, sunlight, roads, the tools
and the pace; and that three forests each thrive and creep for twenty minutes. A colony has lean
spells, and one that's cornered by drained trees can dwindle to its last few dozen. In three forests,
a colony that's starved down to 60 is tested to grow back.

Every card and the map are tested against a count that's made by watching each ant's jaws, at every
second of twenty minutes in three forests. That looking changes nothing is tested by playing the
opening forest to second 1,200 with the map and cards in use. That no label covers a sign is tested
at several zooms in three windows, and rests on a generous guess at the width of a name.

The camera's limit of 20 seconds is tested at every second up to 2,400, in six forests and five
windows, and on 500 made-up colonies that hold still. Where Fell and Aphids aim is tested all over
three forests, against a picture that's painted by the trees' own shaders. Fingers are tested on each
sign and panel, and a mouse that's lying still on each kind of them. A test's clock can't make a
device slow, so the keys open the card under a finger just before it lifts. None of this is proved, or
has been tried on a real phone.

The page's tests look in the picture for roads old and new, mounds, ruins, ants and their loads,
trees, logs, shadows, clearings, sunbeams, stones, every kind of plant, butterflies and fireflies,
and read the page's figures. They also work it by keyboard, tap and drag its panels, send the paused
camera after the colony, and take its GPU away while it's in view and while it's hidden. It has only
been run on Chromium's software GPU.

## The code
| In site/src | |
|-|-|
| life/ | The world, with nothing about drawing. Start with world.stet, and then worker.stet. ledger.stet has the last minute's deliveries, and food_runs.stet has "Send for food". deeds.stet is only for claims. |
| look/ | The shaders. scene.stet draws each layer in turn, and trees.stet also says which tree is in front at a place. There are no images or meshes. |
| page/ | The frame loop in session.stet, the camera, the controls and the panels. stage.stet hears the mouse and fingers, and framing.stet finds the view with the most ants. supplies.stet works out the supply figures, and chart.stet lays out the map, which is SVG over the canvas. |

The page uses Stet's look, icons, dialog, toasts, tooltips, floating panel, shortcuts and gestures,
and the zooming rules from extra/zoomable. It leaves out the `Zoomable` view, which would enlarge the
canvas's pixels instead of drawing the forest closer, and its buttons, since those here share a group
with two more. It leaves out extra/data_table too, since a card's lists are just names and counts in
a fixed order, with no header and nothing to sort, filter or select.
