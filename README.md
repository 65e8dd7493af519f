# The Wood Ants' Suburbs

This is a small world to watch and meddle with in a browser. One colony of wood ants lives in many
mounds. Its workers fetch honeydew from aphids in the trees, or from a neighboring mound that has
more to go round, and wear roads as they go. Tended aphids drain their tree in a few minutes. So
crowded mounds bud toward fresh trees, idle ones are abandoned, and the settlement creeps through the
forest, leaving mossy ruins and faint roads behind.

## Try it
You need Stet 56, Node 22.15 or later, and a browser that has WebGPU. In this folder, run:

    stet run

1. Open http://127.0.0.1:8080. You'll see a few mounds joined by roads, and about 1,300 ants.
2. Press P to pause, within the first minute, since mounds come and go. If your device asks for reduced
   motion, the page opens paused, so skip this step.
3. Click the sign that says "Bilberry End". That mound's card opens, and its workers are marked in blue.
4. Press S. Gold arrows show how food has lately passed between it and its neighbors.
5. Click "Send for food". The button names a neighbor, and says "20 to go".
6. Press P to play. The number counts down as the workers set out.

Pick a tool at the bottom of the window, and tap the forest to use it. Drag, scroll or pinch to look
around. The field guide, which ? opens, lists the keys.

`stet prove` proves the claims in about a minute. `stet test` runs the tests in about a quarter of an
hour, and needs Chromium.

## The rules, and which are proved
A rule that's **proved** holds for every input. One that's **only tested** held in the cases tried.

The forest takes ten *steps* a second. In a step each worker has one *turn*, and every tenth step ends
with the *upkeep*: meals, rot, hatching, burials and each mound's plans. The *books* are the colony's
counts of ants, food and needles. A neighbor is *within reach* if it's less than 380 units away, and an
ant is about 9 units long.

### SPEC.md's three rules
All three are proved.
1. **A worker takes food from another mound only if it's better stocked per resident than her own.**
   It also has to be within reach of her home, and she has to be standing at it. She then takes exactly
   one drop. A ruin counts as better stocked while it has any food.
2. **Founding a nest transfers existing ants and needles without creating any.** The founder takes one
   of her old mound's needles, and is never its last ant. Each settler who follows takes one more, if
   there's one to take. No move creates an ant, a needle or a drop, and nobody moves while carrying food.
3. **Every ant has exactly one home, including during a move.** A settler belongs to her new mound from
   the moment that she sets out. No home is a ruin, each mound's count of residents is right, and an
   ant who's indoors is in her own home.

### Ants, food and needles
These are proved:
- Food and needles pass between mounds only when an ant carries them. In her turn, a worker may pick up
  one thing, put one down or move house, and only as she leaves home or gets somewhere. She never
  changes another ant's home or load. The upkeep harvests nothing, adds nothing to a mound's stores,
  and hands no ant a load.
- A mound gains food or needles only when one of its own ants is there and puts down her load. So a
  new mound has no needle until a settler arrives.
- A drop is harvested just when a tree gives one up, to a worker who's climbing it. Every such drop is
  in a mound, being carried, or counted as eaten or spoiled.
- There are always 16,000 needles, between the forest floor, the mounds and the ants' jaws.
- In a second, meals and rot cost a mound or a ruin at most a drop for every hundred residents, a
  fiftieth of its food and needles, and two more of each for rounding.
- There are always from 60 to 2,400 ants. Hatching one costs its mound two drops. An ant is buried only
  indoors, and only once her time is up.
- Unless she's a settler or you've sent her, a worker sets out only for needles, or for a place on her
  mound's list. When that's drawn up, it has just the standing trees within 220 units, and the mounds
  within reach, including ruins with food.

It's only tested that ants go on foot and find their way, that the lists are drawn up each second, and
that ruins get stripped. So are aphids, sunlight, roads, and how fast ants eat, age and hatch.

### Founding and abandoning
It's proved that a new mound has grace, which starts just when the first of its own ants comes in, and
which no ant starts again. It isn't given up as idle, lonely or too small before then, or the next 50
times that it makes its plans.

The rest is only tested, including when and where mounds bud or are abandoned, and the count of each:
- A mound makes its plans once a second, so its grace lasts 50 seconds. One that buds has 50 seconds
  from then too. Its waits before it buds or answers a lure run from its founding or its last budding.
- Encouraged aphids lure settlers for 105 seconds, and a clearing for 120. They usually come within
  half a minute. That takes a mound of at least 146 ants, food near the place, room for a mound with
  none there already, and fewer than 32 mounds and ruins.
- A mound in a clearing is content to have no neighbor, but is still given up if it's idle or has fewer
  than 45 ants. Nine in ten outposts in distant clearings last two minutes.
- A ruin has a sign and a card until its last drop and needle are gone. Only its sign says "(ruin)",
  and it isn't one of the "Mounds".
- A rare collapse or standstill is acceptable, and nothing steps in to prevent one. In three forests,
  the colony thrives and creeps for twenty minutes, and grows back after being starved down to 60.

### Tools and taps
It's proved that using a tool changes no ant, no mound and nothing in the books. The rest is only tested:
- Aphids and Fell act on the standing tree whose trunk or crown is drawn in front, even with a mound
  behind it, and the ring and the tree's note show that same tree. Its outline is smooth, so it can be
  up to 8 units out. That's tested all over three forests, against the trees' own shaders.
- Any other tap on a living mound opens its card, but a ruin's hump is just ground. On the ground,
  Aphids and Fell take a tree that they only just missed.
- Clearing fells the trees within 170 units, and lasts six minutes. Clearing again less than 57 units
  from a clearing's middle renews that one where it is.
- Plant is refused within 70 units of a mound's middle, or of where settlers are about to found one. No
  tree stands within 65 units of a middle, but a very big mound may grow around a trunk.
- One tap does one thing at most, so it presses nothing on a card that it opens. A drag or a pinch uses
  no tool and opens no card, wherever the other finger is.
- A tap on a panel uses no tool, and the tool's ring doesn't show there.
- The keys aim a sight, which can go behind any sign or panel. It starts from where the mouse is, even
  on a sign. It stays until you move the mouse over the forest or off it, or click there. A finger or
  the wheel doesn't remove it, and nor does anything that passes under a mouse that's lying still.

### Send for food
This button is on each living mound's card. It goes by drops alone, which nearly always serves a hungry
mound, but can pick a neighbor that has less to go round. These are proved:
- A press picks the mound or ruin within reach that has the most drops, with ties in alphabetical
  order, and leaves 20 to go. That's all that it changes. It changes nothing if no neighbor has food,
  or the mound is abandoned or already fetching.
- Only a press starts a count, raises one or changes its neighbor. A new mound inherits none.
- While any are to go, each worker who leaves that mound and isn't a settler heads for that neighbor,
  and takes one off the count, even if she has been once already. Nobody else is sent.
- She doesn't turn back by herself until she's there. She then takes a drop if it's still the same
  mound and SPEC.md's first rule allows, and otherwise takes none.
- The count ends early only if the neighbor has no food or the mound has no ants. It ends at once if a
  worker takes the last drop, and otherwise as that second ends.

These are only tested:
- The button works during a pause. It counts down, and can't be pressed until that's over.
- Settlers go first, and nobody is called back.
- A worker who's sent keeps her usual tree or neighbor, where the cards still count her as foraging,
  and no nestmate follows her.

### Cards and the supply map
A card says who feeds its mound and whom that feeds. "Supplies" maps it for the whole colony. These are
proved:
- The page's figures start from the books' numbers of ants, mounds, food and needles. A mound that has
  no neighbor has no visitors.
- Each drop that's put down at home is recorded once, for that mound and for the tree or mound where it
  was picked up, whatever has become of that since. Nothing else in a step records one, and no tool
  does. A later mound is never taken for an earlier one, even if it has the same name.
- A drop joins the supply figures when its second ends, and leaves them 60 seconds later.
- A card's "From trees" and "From neighbors" add up to the drops recorded for its mound. Its two lists,
  and a tree's, have every mound that they should, with its exact count, largest first and then by
  name. A card's lists add up to their totals, and what one card gave is what the other got.
- Among the mounds, ruins and trees that it's given, the map has an arrow just where one way leads by
  at least 5 drops, with that lead, and a line just where a tree gave at least 5.

These are only tested:
- The map is given every tree, in its right place. With a card open, it has only that mound's arrows
  and lines. Taps go through it, and no label covers a sign, which rests on a guess at a name's width.
- While the map is on, aiming Aphids or Fell at a tree shows a note of who depends on it. A felled
  tree's drops have left the figures before a seedling takes its place.
- A card's rows have the right names, and each opens that neighbor's card. A ruin that has gone is
  listed as "(gone)" on cards and notes until its drops are a minute old, and has no arrow or line.
- Every card and the map agree with a count made by watching each ant's jaws, at every second of twenty
  minutes in three forests.
- Looking changes nothing in the forest. The map starts off, and stays as you set it in a new forest.

### The camera
All of this is only tested:
- It follows the living mounds until you move it, which you can also do from any sign, the title panel
  or the hint. It rests during a pause, but jumps to the colony if you turn "Follow the colony" on.
- If the colony doesn't fit, it glides to most of the ants, and leaves one group only for another
  that's clearly bigger.
- Count the residents of the mounds whose middles are in the window. While it follows, that's never
  under half of what a view of its size could hold for over 20 of the forest's seconds. That's tested
  for 40 minutes in six forests and five windows, and on 500 made-up colonies.

### The rest of the page
It's proved that "Start a new forest", in the field guide, goes ahead only after you've said yes to a
question. The rest is only tested:
- The question says that this forest will be lost. The choice that keeps it has the focus, and Escape
  keeps it too. Losing the GPU doesn't restart the forest, though no proof says that nothing else does.
- The forest runs at up to 12 times the speed. Nothing is saved, and day and night make no difference
  to the ants.
- The field guide opens at its top. The arrow keys scroll it, Tab reaches its buttons, and Escape closes
  it, as Enter does until you've gone to a button.
- Each kind of thing is drawn where it is, from the roads and the ants' loads to the fireflies.

### Where the proofs stop
They say what may happen, and not that it ever does, and they don't rule out a panic. They say where an
ant is standing, by a measure of distance that's only tested, and not how she got there. Apart from that
one yes, they stop short of the page: what it draws and says, when it brings its figures up to date, and
what its buttons, taps and keys do.

Three things are left to a reader. The code does neither of the first two, but no proof would stop it.
- New code in the upkeep could throw away a living mound's food, or move an ant who carries nothing. So
  it could call back a worker whom you've sent.
- Between steps, the books or the record of drops could be changed by `World.run_for`, or by a function
  in world.stet that isn't a method on a world, such as `World.established`. The compiler keeps those
  from the methods of `Colony` that are listed in app.stet, but not from a new one that loads an ant,
  nor from a plain function in colony.stet.
- The claims about a step rest on deeds.stet and fair_turns.stet, so a reader has to agree that those
  describe a fair turn.

The page has only been run on Chromium's software GPU, and never on a real phone. A test's clock can't
make a device slow, so to try a slow tap, the keys open a card under the finger just before it lifts.

## Known limits
The first three can cost trees.
- A tap or U while the page has no GPU is saved up, and uses the tool when the GPU comes back.
- A double click on a card can reach the forest, if the first click closes or shortens the card.
- A tree that's felled during a pause looks standing until you play, so a second tap can fell another.
- Tab goes to signs that are out of the window, and the camera doesn't go to them.
- With the focus on a card's rows, the arrow keys scroll them and move the forest too.
- In a very short window, a card shows one row at a time, or none.
- Nothing tells you when workers whom you sent for food come home empty.
- On a tablet with no mouse, the sight stays once you've aimed by keys.
- The camera counts the whole window, so it can leave a big mound behind the title panel.

## The code
Everything is in site/src, and app.stet puts the page together.

| Where | What's there |
|-|-|
| life/ | This is the world, which draws nothing. Start with world.stet, and then worker.stet. Only colony.stet can change the books. ledger.stet has the last minute's deliveries, and food_runs.stet has "Send for food". deeds.stet and fair_turns.stet are only for claims. The tests share props.tests. |
| look/ | These are the shaders, which use no images or meshes. scene.stet draws each layer in turn, and trees.stet also says which tree is in front at a place. |
| page/ | session.stet has the frame loop. stage.stet hears the mouse and fingers, hand.stet keeps the aim, and tapping.stet says what a tap does. camera.stet follows what settlement.stet tells it, and framing.stet finds the view with the most ants. supplies.stet works out the supply figures, and chart.stet lays out the map, which is SVG over the canvas. |
| *.tests | These open the page, and each has one subject. viewing.tests has their helpers, and spotting.tests recognizes things in the picture. |

Spec functions and the tests' slow models look like copies of the code on purpose. Keep them apart from
it, or one slip would change both.

The page uses Stet's look, icons, dialog, toasts, tooltips, floating panel, shortcuts and gestures, and
the zooming rules from extra/zoomable. It leaves out the `Zoomable` view, which would enlarge the
canvas's pixels instead of drawing the forest closer, and its buttons, since those here share a group
with two more. It leaves out extra/data_table too, since a card's lists are just names and counts in a
fixed order, with nothing to sort, filter or select.
