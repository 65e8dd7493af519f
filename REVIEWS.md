# Reviews

## 2027-01-09, of 1c4139d
A second look, at what the review below left alone: fingers, and whether a tap acts on what's drawn
under it. I found three more bugs, and that review's three are still open. Each case starts afresh in
the opening forest, paused at second 229, and was seen in Chromium. Places are in the window's pixels.

### Bugs
1. **A pinch with one finger on a mound's sign doesn't zoom, and can fell trees.**
   - Input: on a touch screen of 390 by 800, pick up Clearing. Hold one finger still on the ground at
     (230, 560). Put another on Needle Hill's sign at (213, 446), slide it to (213, 300), and lift both.
   - Right answer: the view zooms in, and no tool is used, as when the second finger starts on the
     ground. README.md says "Drag, scroll or pinch to look around".
   - What it did: it didn't zoom. It opened a clearing under the first finger and felled two birches,
     which can't be undone. It makes no difference which finger lands first.
   - If both fingers move, the view slides instead of zooming. A drag that starts on a sign moves
     nothing, by finger or by mouse. With a finger on each of two signs, at (60, 296) and (213, 446), a
     pinch magnifies the whole page and pushes the controls off the screen. Pinching the forest
     doesn't bring them back.
2. **On a phone, one tap on a mound can also press whatever its card puts under the finger.**
   - Input: on a touch screen of 390 by 800, tap Cone Cross's dome once, at (322, 64). Close the card
     and try again, since it depends on timing. I sent touches to the built site through Chromium's
     DevTools protocol, on the real clock, and didn't try it in a test's tab.
   - Right answer: the card opens, and offers "Send for food". README.md says that looking changes
     nothing in the forest.
   - What it did: the card opened at "Fetching from Needle Hill: 20 to go", which can't be called
     off. That was 2 of 55 taps, and 3 of 7 with the processor slowed four times. The GPU's drawing
     was turned off for those, to get 60 frames a second.
   - Likewise, a tap on Needle Hill's dome at (213, 375) opened Resin Green's card. That was 4 of 25
     taps with drawing on. With it off, it was 1 of 25, and 15 of 25 when slowed six times.
3. **A tap on a tree can fell the one beside it.**
   - Input: at 1280 by 800, pick up Fell, click (447, 482), and play. That's the bare trunk of the
     pine west of Needle Hill, with nothing in front of it.
   - Right answer: the pine falls. The hint says "Tap a tree to fell it."
   - What it did: the pine stood, and the spruce to its left fell, whose foot is about 120 pixels
     lower. Aiming Aphids there with the map on shows the spruce's note too. A mouse gets a ring at
     the spruce's foot beforehand, but a finger gets no warning.
   - In each of three forests, 1 to 2% of the area where trees are drawn picks another tree. A crown
     that's in front of a mound loses too: Fell on the birch at (490, 600) opens Resin Green's card.

### For the owner to decide
- **A tree that's felled during a pause goes on standing in the picture.** Once the ripple has faded,
  nothing shows that the tap worked, and the page opens paused for anyone who asks for reduced motion.
  At 1280 by 800, a second click on the birch at (735, 480) says "There's no tree there to fell." A
  second on the pine at (447, 460) fells the spruce as well. Should it look felled at once?
- **Tab goes to signs that are out of the window.** At 390 by 800, the seventh and eighth presses put
  the focus on Lichen Park and Amber Row, where it can't be seen. Should the camera go to them?

### What else I tried
- Clearings at 73 places all over the opening forest, each with no mound near. All had one within ten
  seconds.
- Eight forests for 50 minutes each. No new mound inherited a visitor, no card said that it was leaving
  for a ruin, and no move took over a minute. "Mounds" disagreed with "Founded" and "Abandoned" in
  just 7 of those 24,000 seconds.
- Memory, over an hour of the forest with the map on, and over eight new forests. It didn't build up.
- "Start again" never lands on "Start a new forest", in eight sizes of window, so a double click can't
  agree to it.
- Held keys, a window of 1 by 1, the map's labels in windows up to 7680 by 4320, cards on touch screens
  of three sizes, and the page with no GPU in light mode.

I didn't check what's called proved, since the issue left that out.

## 2027-01-09, of 08e43c3
Three bugs, all in the camera and the controls. I found none in the counts of ants, food and needles,
in the supply figures or in "Send for food". Each case starts afresh in the opening forest, paused at
second 229, and was seen in Chromium. Places are in the window's pixels.

### Bugs
1. **On a phone, the camera follows two stragglers and leaves the colony out of view.**
   - Input: in a window of 390 by 800, play to second 1,080. Use no tool, and leave the camera alone.
   - Right answer: README.md says that if the colony doesn't fit, the camera "stays with most of the
     ants". A view of that size over the eastern mounds would hold 1,149 of the 1,563.
   - What it did: it showed 124 of them. The only living mounds in view were Larch Heights, with 67
     residents, and Heather Heights, with 1. Toadstool Close (467) and Thatch Gardens (405) were off
     the right edge. Turning "Follow the colony" off and on gave the same view. In the first 40
     minutes, there are about 130 seconds in which it shows under a quarter of the ants when it could
     show over half. Four of five other forests do it too, down to 58 ants of 1,300. It didn't happen
     at 1280 by 800 or 844 by 390.
2. **A mouse that's lying still can cancel the keys' aim, and U then fells trees somewhere else.**
   - Input: at 1280 by 800, leave the mouse at (530, 445). Press C, Shift+Up ten times, the right
     arrow, and then U.
   - Right answer: a clearing at the sight, at (530, 245). README.md says that the keys can aim and use
     the tools, and the mouse never moved.
   - What it did: the sight vanished as Needle Hill's sign slid under the mouse. U opened the clearing
     in the middle of the window, at (640, 400), and felled the trees there, which can't be undone.
     The camera's own drift loses the sight too: leave the mouse at (560, 441), aim by keys, and play
     for five seconds. So does opening a card by keyboard, with the mouse at (1100, 300).
3. **Taps on the "This page needs WebGPU." screen are saved up, and later fell trees.**
   - Input: at 960 by 600, pick up Clearing, and take the GPU away with
     `tab.lose_gpu(missing_for: 20s)`. Five seconds later, that message has replaced the signs and the
     controls. Click at (300, 330) and (750, 200), wait for the GPU, and play.
   - Right answer: the forest as it was left. Someone who clicks a page that says it can't run, and
     shows no tool, isn't asking for a clearing.
   - What it did: when the GPU came back, it opened both clearings and felled their trees.

### For the owner to decide
- **A double click on a card can reach the forest.** At 1280 by 800, with Clearing in hand, open
  Needle Hill's card and double-click "Amber Row 11". Amber Row's card is shorter, so the second click
  lands on the ground and fells four trees. Should a tap be ignored just after a panel has left?
- **"Send for food" often brings nothing,** as README.md warns. To second 1,200, the pick is no better
  stocked than the mound itself for 39% of possible presses. In over a third of those, another
  neighbor is better stocked and has 20 drops. Nothing tells the viewer that the trip was wasted. It's
  rare for a hungry mound, at 5 of 828. Should the press pick among better-stocked neighbors only?
- **A big mound can grow around a tree.** At 1280 by 800, plant at (766, 212), and play to second 544.
  Moss Heights' radius is then 79, and the birch is 72 from its middle, with its foot in the thatch.
  Should the 70 units allow for that?
- **The arrow keys do two things in a card.** At 844 by 390, with the focus on Needle Hill's rows, Down
  scrolls them, and also moves the forest and turns "Follow the colony" off.
- **Short windows are cramped.** At 740 by 280 a card shows one row at a time, and at 320 by 256 none.
  At 960 by 600 the field guide opens at its end, with its title and first paragraph out of sight.

### What else I tried
- Twelve forests for an hour each, the opening one for twelve hours, and the openings of 600 more.
- Eight forests for 40 minutes each under random tools and presses, two of which reached the limit of
  32 mounds and ruins. A forest that was cleared all over, and one that was planted full and covered
  in aphids. None panicked or was slow.
- Aphids on each tree that had no mound near, at seconds 229 and 629. All 161 drew a new mound within
  30 seconds.
- Shortcuts while the field guide is open, which do nothing behind it, ten sizes of window, and 150
  random steps on the page.

### What's called proved
In a scratch copy I made six slips together, and `stet prove` passed with all of them. I didn't run
the tests on them. None is in the program, and README.md now names each gap.
- The once-a-second work throws away all of a living mound's food.
- It calls back a worker who was sent for food.
- Workers who are sent for food leave ahead of the settlers.
- Losing the GPU starts the forest again without asking.
- The map's arrows ignore the open card.
- The map is handed no trees, and so has no lines.
