# Reviews

## 2027-01-08, at 081c330

I ran 6,000 random wirings, two thirds of them with Search on, and checked the view, the grip, the tags, links, and Search on against off, by the tracks. None broke a proved rule or panicked. I checked their stories and findings for likely slips too. In Chromium I tried the built page with two tabs, Back, double clicks, the keys, a logbook that overflows, one that's cut short, and full storage. In the simulated browser I tried odd links.

### Bugs, worst first

**1. With two tabs open, a Refit or a link loses a wiring that hasn't been run.**
- Input: in a fresh browser, run the first cheetah to the end, and add Drift → Tail. Open the page in a second tab, and cut that wire there. In the first tab, which still has both wires, press Refit on run 1.
- Right: the two-wire cheetah is under "Set aside". README.md says that each tab has its own board, and that a wiring that hasn't been run isn't lost to a link, a Refit or another tab.
- Seen: nothing is set aside. Once the Undo has gone, that cheetah is on neither board and nowhere in storage. If the first tab follows a link instead, even Undo doesn't bring it back, and fits the second tab's wires.

**2. The story and the toymaker report dithering that didn't happen.**
- Input: run the herd with `?wires=locked_on~bearing.steering.40.6~drift.steering.190.9~drift.tail.170.5~size.speed.120.7`.
- Right: no dithering, which README.md says must come back to a gazelle that it had left. It goes from Dash to Dusty at 4.22 s, and to Hook at 4.42 s. After that it only loses sight of Hook twice, for 0.08 and 0.06 s.
- Seen: "The cheetah dithers between Hook and Dusty, changing 4 times", and "It dithered, and 4 quick changes of gazelle each blanked Drift." Two of the 2,052 wirings with Search off got a wrong count.

**3. A flurry of searches is said to last beyond the end of the heat.**
- Input: run `?wires=search~size.speed.200.12`, and read Whirl's story.
- Right: no time is later than 10.00 s, when the heat ends.
- Seen: "makes 2 short searches to the right, until 10.02 s", and then "10.00 s The cheetah winds down". A flurry outlasted its chase for 381 of the 3,948 wirings with Search on.

### For the owner to decide

- **Should a wiring stay set aside when the board only passes through it?** Run the first cheetah, set Strength to +130%, and refit run 1, which sets +130% aside. Drag Strength to +200%, and it's gone, with no warning or Undo. Turning Search on and off again does the same to the cheetah that the Search ticket's case 7 sets aside. README.md allows this: "until it's on the board again".
- **Should a search that follows a tag turn toward the gazelle just tagged?** In the herd, `?wires=search~bearing.steering.120.3` makes a tag at 12.28 s, with all five others on its left, and one of them 3 m away. It turns right, finds nobody and gives up. The Search ticket's case 4 loses its last gazelle in the same way, at 16.22 s. For 604 of the 3,948 wirings, some search turned away from everyone untagged.
- **Should Search undo the lesson that aiming straight misses every swerve?** With it on, a lone Bearing → Steering wire tags a gazelle that swerves at 54 of its 180 positive settings up to 0.2 s, against none with it off. `?wires=search~bearing.steering.50.5` tags Hook, and `?wires=search~bearing.steering.90.5` tags the whole herd. `?wires=search`, with no wires at all, scores 2 of 6 and beats the first cheetah.
- **Should a double click on a set-aside Refit count once, as it does on Cut?** The second click lands on whichever wiring has moved into that row. So it fits the next one, or puts the old one back if there was only one. Nothing is lost.

README.md's other gaps did no harm that I could see. In 18,000 heats, 942 of 7,888 tags were of a gazelle out of view, and 11 misses were grazes between ticks, by under 3 mm.

## 2027-01-08, at 2d631f5

I looked where the review above didn't, and its three bugs are still open. In Chromium I tried the built page with emulated touch, two fingers, six screen sizes from 320 pixels wide, blocked storage, a damaged "Set aside", tabs that open at the same time, and 400 random steps each by mouse and by touch. Nothing panicked. I checked the toymaker's accounts of the heats, and the stories' searches and skids, against the signals of 4,872 wirings, with Search off and on. For 60 of them, Chromium gave the same heats' results and herd's story as a native build. I had no real phone, and no other browser.

### Bugs, worst first

**1. A wiring is lost if it's saved while another tab is opening a link.**
- Input: have twelve runs in the logbook. Open `?wires=size.speed.10.5` and `?wires=size.speed.20.5` in background tabs, 0.3 s apart, as by two middle clicks. Wait a few seconds, and reload the first.
- Right: the +10% cheetah is on a board or under "Set aside". README.md says that a wiring that hasn't been run isn't lost to a link or another tab.
- Seen: in 3 tries of 5, both boards have +20%, nothing is set aside, and the first link is gone from its address. At 0.6 s apart or more, nothing was lost. With an empty logbook it happened only to links opened all at once.
- A player's own work goes the same way. With that logbook, open a link in a background tab, and 0.2 to 0.4 s later add Drift → Tail in the first tab. Wait, and refit any run there. In 4 tries of 4 the two-wire cheetah wasn't set aside, and only the Undo still had it. Unlike bug 1 above, no other tab ever had that wiring.

**2. The toymaker gives the wrong time for the first cheetah's miss of Dusty.**
- Input: in a fresh browser, release the cheetah, choose Dusty, and skip to the end.
- Right: about 0.40 s. She swerves right at 2.96 s. On the board, Drift is to the left until 3.26 s and passes 25% right at 3.42 s, and Bearing passes 25% right at 3.82 s. The other four misses are given 0.34 to 0.40 s.
- Seen: "Dusty was sliding sideways 0.86 s before her bearing showed it." That counts from 2.96 s, when Drift reads 36% left, as it did before she dodged, and Bearing already shows it, at 14% left. In 600 of the 9,134 accounts of this kind, the slide and the bearing that were timed are to opposite sides.

**3. The toymaker says that she left its view after a dodge, when she had left before it.**
- Input: run `?wires=bearing.steering.10.18`, choose Dusty, and skip to the end.
- Right: an account that agrees with the story. It loses sight at 5.20 s and never sees her again, and she first dodges at 6.18 s, so the dodge isn't why it missed.
- Seen: "After Dusty's first dodge it had grip to spare, but she left its field of view." It's rare: 25 of the 4,872 wirings had such a heat.

### For the owner to decide

- **Should scrolling on a phone be able to rewire the cheetah?** Run the first cheetah, and swipe straight up from a quarter of the way along the Strength slider, to reach the toymaker's note. The page scrolls, but Strength also goes from +100% to −110% and is saved, and everyone is recalled, with no Undo. Delay changes in the same way. It may be just how Chromium's sliders behave.
- **Should the story tell when a skid runs onto dust?** With `?wires=bearing.steering.160.12`, Dusty's story says "skids on grass" twice and never names dust. The first skid is 0.02 s on grass, and then 1.56 s on the dust that she lures it onto.
- **Should a set-aside wiring leave the list as soon as it's run?** Add Drift → Tail, open a link in a second tab, and run the first tab's cheetah. It's then in the logbook, and still under "Run one, and it's logged instead", even after a reload.
