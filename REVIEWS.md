# Reviews

## 2027-01-08, at 081c330

I ran 6,000 random wirings, two thirds of them with Search on, and checked the view, the grip, the tags, links, and Search on against off, by the tracks. None broke a proved rule or panicked. I checked their stories and findings for likely slips too. In Chromium I tried the built page with two tabs, Back, double clicks, the keys, a logbook that overflows, one that's cut short, and full storage. In the simulated browser I tried odd links.

### Bugs, worst first

**1. With two tabs open, a Refit or a link loses a wiring that hasn't been run.**
- Input: in a fresh browser, run the first cheetah to the end, and add Drift → Tail. Open the page in a second tab, and cut that wire there. In the first tab, which still has both wires, press Refit on run 1.
- Right: the two-wire cheetah is under "Set aside". README.md says that each tab has its own board, and that a wiring that hasn't been run isn't lost to a link, a Refit or another tab.
- Seen: nothing is set aside. Once the Undo has gone, that cheetah is on neither board and nowhere in storage. If the first tab follows a link instead, even Undo doesn't bring it back, and fits the second tab's wires.

**2. The story and the toymaker report dithering that didn't happen.**
- Input: run the herd with `?wires=locked_on~bearing.steering.40.6~drift.steering.190.9~drift.tail.170.5~size.speed.120.7`.
- Right: no dithering, which README.md says must come back to a gazelle that it had left. It goes from Dash to Dusty at 4.22 s, and to Hook at 4.42 s. After that it only loses sight of Hook twice, for 0.08 and 0.06 s.
- Seen: "The cheetah dithers between Hook and Dusty, changing 4 times", and "It dithered, and 4 quick changes of gazelle each blanked Drift." Two of the 2,052 wirings with Search off got a wrong count.

**3. A flurry of searches is said to last beyond the end of the heat.**
- Input: run `?wires=search~size.speed.200.12`, and read Whirl's story.
- Right: no time is later than 10.00 s, when the heat ends.
- Seen: "makes 2 short searches to the right, until 10.02 s", and then "10.00 s The cheetah winds down". A flurry outlasted its chase for 381 of the 3,948 wirings with Search on.

### For the owner to decide

- **Should a wiring stay set aside when the board only passes through it?** Run the first cheetah, set Strength to +130%, and refit run 1, which sets +130% aside. Drag Strength to +200%, and it's gone, with no warning or Undo. Turning Search on and off again does the same to the cheetah that the Search ticket's case 7 sets aside. README.md allows this: "until it's on the board again".
- **Should a search that follows a tag turn toward the gazelle just tagged?** In the herd, `?wires=search~bearing.steering.120.3` makes a tag at 12.28 s, with all five others on its left, and one of them 3 m away. It turns right, finds nobody and gives up. The Search ticket's case 4 loses its last gazelle in the same way, at 16.22 s. For 604 of the 3,948 wirings, some search turned away from everyone untagged.
- **Should Search undo the lesson that aiming straight misses every swerve?** With it on, a lone Bearing → Steering wire tags a gazelle that swerves at 54 of its 180 positive settings up to 0.2 s, against none with it off. `?wires=search~bearing.steering.50.5` tags Hook, and `?wires=search~bearing.steering.90.5` tags the whole herd. `?wires=search`, with no wires at all, scores 2 of 6 and beats the first cheetah.
- **Should a double click on a set-aside Refit count once, as it does on Cut?** The second click lands on whichever wiring has moved into that row. So it fits the next one, or puts the old one back if there was only one. Nothing is lost.

README.md's other gaps did no harm that I could see. In 18,000 heats, 942 of 7,888 tags were of a gazelle out of view, and 11 misses were grazes between ticks, by under 3 mm.
