# Reviews

## 2027-01-08, of commit 656e7d9

Three bugs were seen, all in Chromium. None loses a saved game. The window is 1280 by 800 unless
another size is given.

### Bugs, worst first

**1. On a few planets, a clue that the notebook names is hidden under another clue.**

- Input: begin Shattered 585, click Eskica in the notebook, and zoom all the way in.
- Right answer: the Basalt belt shows on Eskica, since its row lists it. README.md says "Every clue
  shows on each continent that the notebook names for it."
- What it did: none of the dark belt shows. The Dragonflies' bed covers it, and all that's left is
  two pale ticks on that bed.
- On Shattered 1782, Varica's Basalt belt is a few brown specks between the Ochre Ridge's peaks.
- A hint can rest on such a clue. On Shattered 4259, click Zephora and press H: "Zephora and Caldis
  share the Ember Range." At full zoom, Zephora shows a speck of it, behind an Ochre peak.
- It's rare. By their outlines, a listed clue lies wholly under others on 13 Shattered planets and
  3 Classic ones. Not all were looked at, and on some a peak still shows, as on Shattered 1751.

**2. After a phone is turned, a tap can slide land, and even lock it.**

- Input: start Classic 1 afresh at 375 by 667, and tap Yaros. Turn the window to 667 by 331. Put a
  finger on Soland, at (80, 150) on the canvas, keep it still for 0.4 s, and lift it.
- Right answer: Soland is selected and stays where it is, since the finger never moved. The same tap
  on Yaros, before the turn, moved nothing. README.md says "The view never changes the game."
- What it did: the bar grew and the globe shifted under the finger. Soland moved 3.5°, and was saved
  there. At 667 by 375, a tap on Yaros at (250, 140) moved it 1.8°.
- It can make a join, which is permanent. Load a save with Wendis in its ancient place, and Caldium
  6.2° from fitting it (turned -6.2° about the cross product of their seam's middle and north). At
  375 by 667, click Caldium in the notebook. Turn to 667 by 331, and tap (163, 155) for 0.2 s. The
  bar says "Caldium is now locked to Wendis."

**3. Zoomed in, a pinned landmass can fill the view and show no pin.**

- Input: on Classic 1, join all but Soland, with north at the top. Click that landmass in the
  notebook, press P, and click Zoom in four times.
- Right answer: the pin is by Fennia, whose name is in the middle of the view. README.md says that
  it's "by the name of a continent that's in view and uncovered if any is."
- What it did: the pin stayed by Wendis, off the top of the canvas. The map does the same: after
  those steps and two presses of the up arrow, five of the landmass's names show, and no pin.

### For the owner to decide

- **Pinned land can be shifted by a join,** which is README.md's open question. Its example is
  right: pinned Itheth moved 8°. It doesn't take a larger landmass. With Itheth pinned at 8° east and
  Wendis alone at 0°, dropping Caldium at 4° moves Itheth by 8° and leaves Wendis still, whether or
  not Wendis is pinned. The bar doesn't say that pinned land moved.
- **The planet has no least size.** The proof says only that it ends above the bar. At 320 by 200 the
  globe is about 10 pixels across. At 320 by 256, which is 1280 by 1024 at 400% browser zoom, it's
  about 40 once the bar has a hint and pinned land to tell of. Neither can be played unzoomed.

### Tried, and found right

- All 29,997 planets, by a native build of the planet and rules code. Every shared coast has a seam
  and every seam a shared coast. No continents overlap at the start, and each has a hint. The hints
  solve every planet, and its joins survive being saved and resumed after each one. The slowest took
  about half a second to invent.
- The proved rules, on the page. On the north pole, a gap of 5.5° or a twist of 14.5° glows and locks,
  and 6° or 15° doesn't. Six drops into a crowd with pins, on Shattered 9999, were saved just as the
  rules' own code says.
- Full storage, which warns and plays on. Thirteen odd planet numbers. Two fingers on one pixel. A
  drag that's let go over the notebook. Keys after the focused button is disabled, and on the film's
  slider. The help in a low window, in dark mode.
- Read and not run: two tabs, and damaged saves. Not tried: the sound, and any other browser.
