# Reviews

## 2027-01-08, of commit 656e7d9

Three bugs were seen, all in Chromium. None loses a saved game. The window is 1280 by 800 unless
another size is given.

### Bugs, worst first

**1. On a few planets, a clue that the notebook names is hidden under another clue.**

- Input: begin Shattered 585, click Eskica in the notebook, and zoom all the way in.
- Right answer: the Basalt belt shows on Eskica, since its row lists it. README.md says "Every clue
  shows on each continent that the notebook names for it."
- What it did: none of the dark belt shows. The Dragonflies' bed covers it, and all that's left is
  two pale ticks on that bed.
- On Shattered 1782, Varica's Basalt belt is a few brown specks between the Ochre Ridge's peaks.
- A hint can rest on such a clue. On Shattered 4259, click Zephora and press H: "Zephora and Caldis
  share the Ember Range." At full zoom, Zephora shows a speck of it, behind an Ochre peak.
- It's rare. By their outlines, a listed clue lies wholly under others on 13 Shattered planets and
  3 Classic ones. Not all were looked at, and on some a peak still shows, as on Shattered 1751.

**2. After a phone is turned, a tap can slide land, and even lock it.**

- Input: start Classic 1 afresh at 375 by 667, and tap Yaros. Turn the window to 667 by 331. Put a
  finger on Soland, at (80, 150) on the canvas, keep it still for 0.4 s, and lift it.
- Right answer: Soland is selected and stays where it is, since the finger never moved. The same tap
  on Yaros, before the turn, moved nothing. README.md says "The view never changes the game."
- What it did: the bar grew and the globe shifted under the finger. Soland moved 3.5°, and was saved
  there. At 667 by 375, a tap on Yaros at (250, 140) moved it 1.8°.
- It can make a join, which is permanent. Load a save with Wendis in its ancient place, and Caldium
  6.2° from fitting it (turned -6.2° about the cross product of their seam's middle and north). At
  375 by 667, click Caldium in the notebook. Turn to 667 by 331, and tap (163, 155) for 0.2 s. The
  bar says "Caldium is now locked to Wendis."

**3. Zoomed in, a pinned landmass can fill the view and show no pin.**

- Input: on Classic 1, join all but Soland, with north at the top. Click that landmass in the
  notebook, press P, and click Zoom in four times.
- Right answer: the pin is by Fennia, whose name is in the middle of the view. README.md says that
  it's "by the name of a continent that's in view and uncovered if any is."
- What it did: the pin stayed by Wendis, off the top of the canvas. The map does the same: after
  those steps and two presses of the up arrow, five of the landmass's names show, and no pin.

### For the owner to decide

- **Pinned land can be shifted by a join,** which is README.md's open question. Its example is
  right: pinned Itheth moved 8°. It doesn't take a larger landmass. With Itheth pinned at 8° east and
  Wendis alone at 0°, dropping Caldium at 4° moves Itheth by 8° and leaves Wendis still, whether or
  not Wendis is pinned. The bar doesn't say that pinned land moved.
- **The planet has no least size.** The proof says only that it ends above the bar. At 320 by 200 the
  globe is about 10 pixels across. At 320 by 256, which is 1280 by 1024 at 400% browser zoom, it's
  about 40 once the bar has a hint and pinned land to tell of. Neither can be played unzoomed.

### Tried, and found right

- All 29,997 planets, by a native build of the planet and rules code. Every shared coast has a seam
  and every seam a shared coast. No continents overlap at the start, and each has a hint. The hints
  solve every planet, and its joins survive being saved and resumed after each one. The slowest took
  about half a second to invent.
- The proved rules, on the page. On the north pole, a gap of 5.5° or a twist of 14.5° glows and locks,
  and 6° or 15° doesn't. Six drops into a crowd with pins, on Shattered 9999, were saved just as the
  rules' own code says.
- Full storage, which warns and plays on. Thirteen odd planet numbers. Two fingers on one pixel. A
  drag that's let go over the notebook. Keys after the focused button is disabled, and on the film's
  slider. The help in a low window, in dark mode.
- Read and not run: two tabs, and damaged saves. Not tried: the sound, and any other browser.

## 2027-01-08, a second review, of commit 8144033

The code is the same as above, so that review's three bugs still stand. This one looked elsewhere,
and saw four more, all in Chromium. None loses a saved game or makes a wrong join. Touch was
emulated. The window is 1280 by 800 unless another size is given.

### Bugs, worst first

**1. On a phone's map, names cover each other, and can cover the pin.**

- Input: at 375 by 667, on the map of Shattered 12, join all but Jorenna, with north at the top.
  Press N and then P.
- Right answer: a pin shows on the landmass. The ticket says "A small pin marks it, on the planet",
  and README.md says of the unzoomed map that "each continent's name shows once".
- What it did: Caldune's name lies over the pin, and only the needle shows. Merand's name lies over
  Hespica's, which reads "spica". At 1280 by 800, the pin and all the names show.
- On Shattered 1 to 60, each with all but its last continent joined, the pin's red was all but gone
  on 12 and 44, and more than half gone on 8, 9, 13 and 35.
- It needs no pin. As Shattered 1's film opens at that size, Novand, Umbeth, Hespia and Fennium all
  lose letters to their neighbors. Classic 1's names are clear.

**2. If the browser's graphics restart, the planet vanishes.**

- Input: open Classic 1, and restart Chromium's GPU process, as a driver's reset would. This was done
  by the DevTools command `Browser.crashGpuProcess`.
- Right answer: the planet is drawn again once the browser gives the canvas back.
- What it did: the canvas was empty, with no message, while the bar still said to drag the sea. At
  375 by 667 it was still empty after 10 s, and after a tap that selected nothing. An arrow key brought
  the planet back, but without its stars, air or shading. Those came back only with a zoom.

**3. A tap on the globe as the film opens leaves the map askew for the whole film.**

- Input: load a finished Classic 1 that was built upside down (every pose is w 0, x 0, y 0, z 1), on
  the globe. Click the globe's middle 0.2 s after the film's slider appears, without moving the mouse.
  A second later, press M.
- Right answer: the equator is level, as it is without the click. README.md says "The map stays on
  the ancient landmass's place, with north at the top, unless it's rolled", and nothing was rolled.
- What it did: north was at the left, and the equator ran steeply across the map, right up to Today.

**4. Land that's twisted about a resting finger doesn't turn, and then jumps.**

- Input: on Classic 1, click Yaros in the notebook. Put one finger on it at (470, 376), and a second
  at (570, 376). Move the first up by 80 pixels, and then move the second right by 1 pixel.
- Right answer: the land turns as the line between the fingers turns, or else not at all. The last
  pixel turns that line by less than 1°.
- What it did: Yaros slid without turning, and then spun about 38° at that one pixel, and was saved
  so. A real finger trembles, so the jumps may be smaller on a real screen.

### For the owner to decide

- **Slivers are commoner than README.md says.** It has a clue that only grazes a continent on "about
  one planet in 75". It's 731 of the 29,997, or one in 41: 57 Gentle, 186 Classic and 488 Shattered,
  which is one Shattered planet in 20.
- **If the mouse button's release never reaches the page, land follows the bare pointer,** and the
  next click drops it there. This was seen only by leaving the release out. A context menu that opens
  during a drag might do it, but that couldn't be tried without a real window.

### Tried, and found right

- Two real tabs: one that was frozen during a join, one that came back by the Back button after a new
  planet, and 40 rounds of keys in both at once, after each of which they showed the same pins.
- Fourteen damaged, odd or older saves, and storage that's blocked. Each gave a game that played on.
- The notes that are sent to the speaker for a join and for the last join, and none with sound off.
- All 29,997 planets, by a native build. No worn coast crosses itself, and each name's place is on its
  own land. At ten dates in the film, the deepest overlap is 5.6°, on Gentle 6629, as README.md allows.
- What's pressed against what's drawn, at 97,000 pixels of 60 random half-joined games in both views.
  Five lone pixels differed. The two that were looked at are on a coast.
- 2,760 random steps of three fingers, the mouse, the wheel, keys, resizes and a second tab. There
  was no panic, no join was undone, no pinned land moved without a join, and no drag stuck.
- Other mouse buttons and the help during a drag, Caps Lock, Show all, and the last join by key.
- Not tried: listening to the sound, a real phone, and any other browser.
