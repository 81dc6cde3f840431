# The Tin Cheetah

This is a web page for anyone who's curious about how animals chase. You wire a mechanical cheetah's eyes to its legs and tail, and release it after six clockwork gazelles, each of which dodges in her own way. The first cheetah aims straight at its prey, and catches only the gazelle that never swerves. The replay shows you why, so that you can wire a better one.

## Starting it

The page is written in Stet, and needs Node 22.15 or later. Run this in the project's folder, and open the address that it prints:

    stet run --watch

`stet prove` proves the claims, `stet test` runs the tests, which need Chromium, and `stet release` writes the site to site/dist. Stet's pages are experimental, and this one has been tried only in Chromium.

## Playing

1. **Release the cheetah.** It runs one *heat* against each gazelle. Choose a gazelle's tab to watch hers.
2. **Read the replay.** The lit wedge is the field of view, and the white lines are sight lines. Beads on the wires swell with what they carry. Drag across the chart to go to any moment.
3. **Rewire it.** Drag from a signal to a motor, or click one and then the other. Set the wire's strength and delay, and release it again. The toymaker has a hint if you want one.
4. **Chase the herd,** on the seventh tab, where all six run at once. Choose on the board how it picks the gazelle to watch. The sight lines and the band on the chart have her color.
5. **Turn on Search,** and it comes round for another try when she slips out of view. The board's motors and the chart's cream lines show what a search tells them.

The browser keeps your wiring and a logbook of runs, and Share copies a link to your cheetah. "How it works" explains each signal, and lists the keys.

Four wires are enough to win all six heats, and five to tag the whole herd. For an example, add this to the page's address:

    ?wires=locked_on~bearing.steering.110.5~drift.steering.120.2~drift.tail.170.3~size.speed.30.4~off_center.speed.-20.4

Press "Release the cheetah", and then "Skip to the end". The score is "6 of 6 tagged", and the herd's tab says "6 tags in 7.62 s".

## What is proved, and what is only tested

These things are proved, for every wiring that the board can make:
- The cheetah acts only on what it has seen, and no animal's push exceeds the ground's grip.
- Each gazelle chooses her dodge from the chase so far, and counts at most once in each score.
- The cheetah watches, searches and gives up as the rules below say.
- A wiring reads back from a save or a link, a logged score is the one that its wires earn, and a save's choice of what to keep loses no wiring that hasn't been run.

It's only tested that nothing panics or hangs, that distances and angles are worked out rightly, and that the page shows and saves what the proved code gives it. The pictures, the words, the controls and Share are only tested too. So is the lesson, that with Search off a lone Bearing → Steering wire misses every gazelle that swerves in her heat. That test tries every positive strength, with every delay up to 0.2 s.

Each subject below ends by saying just how far its proofs go.

## The rules

A *chase* is a heat or a chase of the herd, and moves in *ticks*, fifty to a second. Every release makes a *run*, which is six heats and a chase of the herd, all with one wiring. A wiring always gives the same run.

### Eyes and wires

The cheetah acts only on signals from its field of view, which is 75° to each side and 30 m deep. With nobody in view, every signal is zero, though what's already in a wire still arrives. Drift is measured against the horizon, so the cheetah's own turning doesn't count.

A cheetah has at most six wires, and at most one from any signal to any motor. A wire delivers its signal at its strength and after its delay, which is from 0.04 to 0.40 s. From 0.28 s a lone Bearing → Steering wire weaves, and now and then blunders into a gazelle that swerves.

A *wiring* is the wires, the way of watching and the Search switch, and neither of those two counts as a wire. Changing any of them calls everyone back to their marks.

- **Proved:** the limits on wires, what they deliver, and that their order doesn't matter. The eyes register a heat's gazelle just when she's in view. The motors' orders depend only on the wiring and the signals so far, and the cheetah's next move only on those orders, its body and the ground. So once she's been out of view for over 0.4 s, its wires make no difference. Adding, tuning or cutting a wire changes neither switch.
- **Only tested:** that the formula for "in view" is that wedge, the signals' values, and how the body and the tail answer an order.

### Grip

Turning and acceleration share one limit of grip, which is 14 m/s² on grass and 6 on dust. The gazelles have the same limit, and the tail adds nothing to it. Legs get all that they ask for within it, and a skid uses all of it.

- **Proved:** all of that, apart from rounding. Each animal takes exactly one stride a tick, on the surface under it, and that stride's push sets its speed, heading and position.
- **Only tested:** what the legs ask for, and that the tracks, measured point by point, stay within the limit.

### Dodges

Each gazelle chooses her dodge from the chase so far. She uses no chance, and knows nothing of the wires. A dodge's first turn is to the side that the cheetah isn't on.

| | Dodges when the cheetah is | By |
|-|-|-|
| Dash | within 6 m, once she has run for 1.5 s | bolting straight on |
| Ziggy | within 6.6 m | turning 60°, and after 0.6 s, 120° back if it turns after her |
| Hook | within 2 m or due in 1.8 s, once she has run for 0.4 s | turning 90° |
| Whirl | within 2 m or due in 2.4 s, once she has run for 0.4 s | slowing down and circling |
| Dusty | within 6 m with its last stride on dust, or within 2 m on grass | turning 140° |
| Fibber | within 2 m or due in 2 s, once she has run for 0.4 s | faking 35°, and then turning 70° back if it turns after her, or 70° further if it doesn't |

- **Proved:** she plans just so, in a heat or untagged in the herd. Each of her strides in a heat, and each stride of a dodge in the herd, is taken by her plan.
- **Only tested:** how fast she runs, how soon the cheetah is due, that her track follows her plan, and that nobody dodges a cheetah that turns away.

### Tags, endings and scores

A tag is being within a meter of a gazelle at a tick, whether or not the cheetah sees her. A graze between two ticks isn't one.

A chase ends as soon as one of three things happens:
- Every gazelle in it is tagged.
- The cheetah has had no untagged gazelle in view for 1.2 s, or for 3 s with Search on.
- Its spring runs down, after 10 s in a heat or 30 s in the herd.

The heats have one score and the herd has another, and they're never added together. Each gazelle gives at most one tag to each. More tags win, and then less time. For the heats that's the sum of the tags' times, and for the herd it's the time of the last tag.

- **Proved:** a gazelle is tagged at her first touch after the start, and no later touch changes that. Chases end, and scores are counted and compared, as above. A run has one heat for each gazelle, and all seven chases are run to their ends with its wiring. Releasing the cheetah keeps its wires.
- **Only tested:** that the two scores are shown apart, that the herd's is taken from the right tick, and that replaying a tag doesn't score it again. After every event of every page test, it's checked that the board has the run's wires, that nothing is scored before a release, and that the final scores are the whole run's. The scores and times of some known wirings are pinned, since a change to the physics would change players' logbooks.

### The herd

All six start from fixed marks on one plain, and don't collide. Each dodges by her own rule, watched or not. Between dodges they travel one way at 7.5 m/s. One who's over 7 m from the middle of the untagged others heads for it, at up to 2 m/s above her own pace, so even Dash's track bends. A tagged gazelle winds down to a stop.

The cheetah watches one untagged gazelle in view, whenever there is one, and all five signals are hers. The way of watching chooses her, and makes no difference to the heats:
- **Nearest** takes the closest.
- **Straight ahead** takes the one at the smallest angle from its nose.
- **Locked on** keeps the one it has until she's tagged or out of view, and then takes the nearest.

Ties go by the tabs' order. At each tick the tags come before the choice, so it never watches a gazelle at the tick of her tag. Drift and Looming are zero on the first tick with a different gazelle, so no signal is measured from one to another.

- **Proved:** that they start from their marks, and all that's said here of watching.
- **Only tested:** how they run between dodges, and that a tagged gazelle stops.

### Search

Search starts off. With it on, the cheetah searches at every tick with nobody to watch. Steering is then told 100% to her side and Speed −50%, in place of what their wires deliver, while the tail answers to its wires. So Search may win tags that aiming alone can't, even of a gazelle that swerves.

Her side is the side that it last saw her on, which is left if the last Bearing was to the left, and otherwise right. In the herd she's the gazelle that it watched last, even if it has just tagged her, and wherever the others are.

- **Proved:** when it searches, to which side, and what the motors are told. At any other tick they get just what the wires deliver. A chase is the same with Search on or off, up to and including its first tick with nobody to watch.
- **Only tested:** that a Bearing has the side that she's really on.

### The story and the toymaker

A story is told up to the furthest that the replay has been, and gives no time later than that. Winding back takes none of it away, so each line can still be clicked.

- The herd's story tells only the watched gazelle's dodges.
- A skid is named for the ground where it starts.
- Changes of gazelle are *dithering* if each comes within 0.5 s of the last, with no tag or search between, and they come back to one that it had left.
- Searches are a *flurry* if each lasts at most 0.5 s, with at most 1 s between them. Its one line stands for their skids too, and for each time that the cheetah finds the gazelle that it had just lost. Taking up a different one gets a line. A flurry that's still going on lasts until the moment that the story is told up to.
- Nothing is shown or told of a search at the tag that ends a chase.

The toymaker's account of a miss says how many searches there were, and how the last ended. In a heat, it also says how much of any skidding that it counts was a search's.

When a cheetah only aims, the toymaker says how long she was sliding before her bearing showed it. That ends at the first tick, from her first dodge on, at which Bearing reaches 25% to either side. It starts at the first tick, from that dodge on, at which Drift reaches 25% to the same side. If Drift didn't get there first, or a search came before the end, the toymaker gives another account.

- **Only tested:** all of this, mostly against the tracks of wirings that are drawn at random.

### The logbook

A run is logged, with both scores, once the chase on show has reached its end. The book holds twelve runs, and no wiring twice. Its Heats and Herd columns sort by tags, and then by time.

The heats and the herd each have a *best*, which is the earliest run that no other beats, if it tagged anyone. A full book drops its oldest run that is neither. The bests are settled with the new run counted, so one that it beats can be dropped for it.

A saved score isn't believed, and each logged wiring is run again as the page opens. For a full book of the longest chases, that took 0.4 to 0.6 s in Chromium. An entry whose wires the board couldn't have made is left out. A book that can't be read says so, and the next run keeps its text under another key and starts a new one.

- **Proved:** the book's size, and that no wiring is in it twice. Only a finished run is entered, with its own wiring and scores. No other is lost while there's room, and a full book loses one of its three oldest, and neither best unless the new run beats it. If a saved book can be read at all, only entries whose wires are rejected are dropped, and every score is the one that its wires get.
- **Checked whenever a saved book is read:** that it has at most twelve entries, in order and none twice.
- **Only tested:** that the run that goes is the oldest that can, that the page's own entries are never rejected, and what becomes of a damaged book.

### Saves and links

Each tab has its own board. The page opens with the wiring that was saved last in any tab, and that's also the one that a link's Undo puts back. If it's damaged, the first cheetah takes its place.

A link lists any way of watching but Nearest, then `search` if Search is on, and then the wires, with `~` between them. Saves, links, logbooks and "Set aside" lists from older versions of the page all open whole. One that names no way of watching means Nearest, and one that doesn't say `search` has it off. If the browser refuses the clipboard, Share shows the link instead.

- **Proved:** a wiring whose strengths are in the slider's steps of 10% reads back the same from its text, with both switches. A text of wires alone means Nearest with Search off.
- **Only tested:** the rest.

### Set aside

A wiring that hasn't been run isn't lost to a link, a Refit or another tab. It's stored under its own key from the moment that it's on a board, and is listed under "Set aside" once another has been saved in its place. Changing it by hand lets it go, unless another tab has it or has set it aside.

It leaves the list when it's on a board again, even for a moment as a slider passes through it. It may stay listed for a while after it's run, and a double click on its Refit may count twice.

This has three limits. If two tabs have the same wiring and it's changed by hand in one, the other has to hear of that before it's closed, which takes a moment, or longer in a frozen tab. While storage is full or blocked, the page says so, and new work isn't kept. A browser that's killed can lose its last minute of saves.

- **Proved,** however out of date a tab's view of the list is: a save keeps the new wiring, the one that it saves over, and the one that was on that tab's board, unless they're logged or that one was changed by hand. It drops only one that's logged, has just been fitted again, or has just been changed by hand, and that last doesn't undo a setting aside.
- **Only tested,** in two tabs at random that hear of each other at once or late: that the page gives each save the right wirings and stores what it's told to, that it lists the right ones, and that a tab puts its own wiring back when another lets it go.

### Touch

A touch that scrolls the page changes nothing, even if it starts on Strength, Delay or the chart. A slider answers a finger when it lifts, or once it has gone 20 pixels sideways.

- **Only tested,** with Chromium's emulated touch.

## Known bugs

- The herd's story and the toymaker can report dithering, or too many changes of gazelle, when the cheetah only lost sight of one and saw her again. Run the herd with the link below. The story says "dithers between Hook and Dusty, changing 4 times", though it goes from Dash to Dusty to Hook, and then only loses sight of Hook twice.

      ?wires=locked_on~bearing.steering.40.6~drift.steering.190.9~drift.tail.170.5~size.speed.120.7

- The toymaker can say that a gazelle left the view after her first dodge, when she had left it before. Run `?wires=bearing.steering.10.18`, choose Dusty, and skip to the end. It loses sight of her for good at 5.20 s, and she first dodges at 6.18 s.
- If two tabs log a run at nearly the same moment, one entry can be lost, since the logbook is saved whole. Its wiring then counts as not run.

## The code

| In site/src | What's there |
|-|-|
| rules/ | The simulation, the scores, the logbook, the shelf and their claims, with no vars or views |
| words/ | Labels, the story of a chase, and the toymaker's advice |
| paint/ | What's drawn on the canvases |
| views/ | The markup and its styles |
| app.stet, keys.stet | The page, what it does as it opens, and its shortcuts |
| replay.stet | The run on show, and its clock |
| bench.stet | Adding, tuning and cutting wires, and Undo |
| links.stet | Making a link, and following one |
| saves.stet, stored_shelf.stet, old_shelf.stet | Saving the wiring, keeping the shelf in storage, and what older versions left there |
| history.stet | The saved logbook |

Tests are in .tests files beside the code. They share the cheetahs in rules/helpers.tests, and the steps in player.tests.

| The page says | The code says |
|-|-|
| a run | `Hunt`, or `Entry` once it's logged |
| a heat, and a chase of the herd | `Heat` and `Herd`. A `Quarry` says which chase, and a `Reel` is either as it's replayed, with a `Frame` for each tick |
| a gazelle in the herd | `Member` |
| a dodge | `Plan` |
| the way of watching | `Focus` |
| a wiring in a link or a save | blueprint |
| "Set aside" | the shelf. Each wiring on it is `Kept`, and those that are listed are the spares |
| a line of the story | `Beat` |
| what the toymaker says | a finding, and a `Hint` |
| the chart | the timeline |

The page uses Stet's look, icons, tabs, dialog, toasts, shortcuts and data_table. The few wirings that are set aside are a plain list, with nothing to sort, the three ways to watch are the look's segmented buttons, and Search is its switch. It leaves out three parts that might have fitted:
- zoomable, because the camera follows the chase by itself, and repaints at each scale.
- panes, because the workbench needs just one width.
- tooltips, because each terminal says what it's for on its face, where a finger can read it too.
