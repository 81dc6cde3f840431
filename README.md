# The Tin Cheetah

Wire a mechanical cheetah's eyes to its legs and tail, then release it after six clockwork gazelles, each of which dodges in her own way. It starts with one wire, aims straight at its prey, and catches only the gazelle that never swerves. The replay shows why. Then comes the harder job of picking one gazelle from the whole herd.

It's a web page, written in Stet. Stet's pages are experimental, and this one has been tried only in Chromium.

    stet run --watch    # serves the page, and prints its address
    stet test           # needs Node 22.15 or later, and Chromium
    stet prove
    stet release        # writes the site to site/dist

## How to play

1. **Release the cheetah.** It runs one heat against each gazelle. Choose a gazelle to watch hers.
2. **Read the replay.** The lit wedge is the field of view, and the white lines are sight lines. Beads on the wires swell with what they carry. Drag across the chart to go to any moment.
3. **Rewire it.** Drag from a signal to a motor, or click one and then the other. Set the wire's strength and delay, and release it again. The toymaker has a hint if you want one.
4. **Chase the herd,** on the seventh tab. Choose on the board how it picks the gazelle to watch. The sight lines and the band on the chart have her color.
5. **Turn on Search,** and it comes round for another try when she slips out of view. The board's motors and the chart's cream lines show what a search tells them.

Four wires are enough to win all six heats, and five to tag the whole herd. Add this to the page's address for a cheetah that does it in 7.62 s:

    ?wires=locked_on~bearing.steering.110.5~drift.steering.120.2~drift.tail.170.3~size.speed.30.4~off_center.speed.-20.4

The browser keeps your wiring and a logbook of runs, and Share copies a link to your cheetah. "How it works" explains each signal, and lists the keys.

## The rules, and how they're checked

A chase moves in ticks, fifty to a second. A heat is a chase of one gazelle, and a run is six heats and a chase of the herd.

Three things are only tested, for every rule below: that nothing panics or hangs, how distances and angles are worked out, and that the page shows and saves what the proved code gives it. The known bugs are listed after the rules.

**The cheetah acts only on signals from inside its field of view,** which is 75° to each side and 30 m deep. A signal that's already in a wire still arrives, up to 0.4 s later.
- Proved, at each tick of any heat: if the gazelle is out of view then every signal is zero, and if she's in view the eyes register her. Each wire delivers its signal at its strength and after its delay. What the motors are told depends only on the wiring and the signals so far. The cheetah's next move depends only on that, its own body and the surface under it. So once she's been out of view for over 0.4 s, its wires make no difference.
- Tested: that the formula for "in view" is that wedge, the signals' values, and how the body and the tail answer an order.

**Turning and acceleration share one limit of grip,** which is 14 m/s² on grass and 6 on dust. The gazelles have the same limit, and the tail adds nothing to it.
- Proved: the forward and sideways pushes together never exceed the surface's grip, apart from rounding. Legs get all that they ask for within it, and a skid uses all of it. In any heat, and in the herd, each animal takes exactly one stride a tick, on the surface under it. That stride's push sets its new speed and heading, and those set its new position.
- Tested: what the legs ask for, and that the tracks themselves, measured point by point, stay within the limit.

**Each gazelle chooses her dodge from the chase so far.**
- Proved: her plan at each tick is a function of who she is and of the frames before it. It uses no chance, and nothing about the wires. She plans her dodges just as the table says. In a heat, each of her strides is taken by that tick's plan. In the herd she plans in the same way until she's tagged, watched or not, and each stride of a dodge is taken by its plan.
- Tested: how fast she runs, and how soon the cheetah is due. Also that her track follows her plan: it turns to the side that she chose, Dash's is straight in a heat, and Whirl's circle is tight. Nobody dodges a cheetah that turns away.

| | Dodges when the cheetah is | By |
|-|-|-|
| Dash | within 6 m, once she has run for 1.5 s | bolting straight on |
| Ziggy | within 6.6 m | turning 60°, and after 0.6 s, 120° back if it turns after her |
| Hook | within 2 m or due in 1.8 s, once she has run for 0.4 s | turning 90° |
| Whirl | within 2 m or due in 2.4 s, once she has run for 0.4 s | slowing down and circling |
| Dusty | within 6 m with its last stride on dust, or within 2 m on grass | turning 140° |
| Fibber | within 2 m or due in 2 s, once she has run for 0.4 s | faking 35°, and then turning 70° back if it turns after her, or 70° further if it doesn't |

A dodge's first turn is to the side that the cheetah isn't on.

**Each gazelle contributes at most one tag to each score.**
- Proved: a run has one heat for each gazelle, and each is run to its end with that run's wires. A heat ends at its first touch, which is being within a meter at a tick. The score is the number of gazelles that were touched, and its time is the sum of theirs.
- Proved, in the herd: a gazelle is tagged at her first tick within a meter after the start, and no later touch changes that. The score at any tick counts the gazelles tagged so far, and its time is that of the last tag.
- Tested: that the herd's score on the page and in the logbook is taken from the right tick, and that replaying a tag doesn't score it again.

**A tag is being within a meter at a tick.** The cheetah needn't see her. A graze between two ticks isn't a tag.

**The Delay slider runs from 0.04 to 0.40 s,** though from 0.28 s a lone Bearing → Steering wire weaves, and now and then blunders into a gazelle that swerves. With Search on, short delays can tag one too.

**Every release also runs the herd,** with the same wires. All six gazelles start from fixed marks on one plain. Each dodges by her own rule, watched or not, and between dodges heads back to run with the others. They don't collide. Any untagged gazelle within a meter is tagged, once, and winds down to a stop. The chase ends when all six are tagged, at 30 s, or after 1.2 s with no untagged gazelle in view, which is 3 s with Search on.
- Proved: a run's herd is chased with that run's wiring, from the marks, and ends as soon as one of those three things happens. The cheetah's next move follows from its motors' orders, its own body and the surface under it.
- Tested: that a stray rejoins the others, that a tagged gazelle stops, and a few wirings' scores. With Search off, the first cheetah tags 2 under Nearest, none under Straight ahead, and 2 under Locked on.

**In the herd, all five signals come from one untagged gazelle in view, or all are zero.** The board chooses which: the Nearest, the one most Straight ahead, or Locked on, which keeps the one it has until she's tagged or out of view, and then takes the nearest. Ties go by the tabs' order. Drift and Looming are zero on the first tick with a different gazelle, so no signal is measured from one to another. What's already in a wire still arrives.
- Proved, at each tick: it watches an untagged gazelle in view whenever there is one, and she's the one that this rule names. The signals come from that tick's look at her, and from the look before only if that was at her too. With nobody to watch they're zero.
- Tested: the same, and the signals' values, worked out again from the animals' tracks.

**The way of watching is part of the wiring, and makes no difference to the six heats.** Changing it is like changing a wire. Old saves and links mean Nearest. The code calls it the focus.
- Proved: two heats against one gazelle with the same wires and the same Search are the same at every tick, whatever their ways of watching. Saves, links and logbook entries keep the way of watching, and one that lists only wires means Nearest. Adding, tuning or cutting a wire doesn't change it.
- Tested: that three wirings' heats take as long as they did before there was a herd, and the control itself.

**With Search on, it comes round to look for her.** From the first tick with nobody to watch, Steering is told 100% to her side and Speed −50%, in place of what their wires deliver. The tail still answers to its wires. The search stops on the first tick with someone to watch. It gives up after 3 s with nobody to watch, and not after 1.2 s, and the limits of 10 s and 30 s stay.
- Proved, at each tick of a heat or of the herd: it searches just when Search is on and it has nobody to watch. Steering and Speed then get those orders, and otherwise their wires'. The tail always gets its wires'. It gives up after exactly 3 s with nobody to watch, or 1.2 s with Search off, unless the chase has ended first.
- Tested: the same, worked out again from the animals' tracks, and the times of a few known chases.

**Her side is the side that it last saw her on,** since it acts only on what it has seen. That's left if the last Bearing was to the left, and otherwise right. In the herd she's the gazelle that it watched last, even if it has just tagged her, and wherever the others are.
- Proved: the side is that of the Bearing at the last tick with someone to watch.
- Tested: that a Bearing has the side that she's really on, and that where she goes unseen makes no difference.

**Search changes nothing until it has nobody to watch,** and with Search off every chase runs as it did before there was one.
- Proved: two heats against one gazelle with the same wires, or two chases of the herd with the same wires and way of watching, are the same up to and including the first tick with nobody to watch. With Search off, the motors get just what the wires deliver.
- Tested: that with it off, sixty wirings' chases add up to the same times and final distances as before.

**The Search switch is part of the wiring, and isn't one of the six wires.** Changing it is like changing a wire. It starts off, and old saves and links have it off. A link that has it on says `search~` before its wires.
- Proved: saves, links and logbook entries keep it, and one that lists only wires has it off. Adding, tuning or cutting a wire doesn't change it.
- Tested: that it's off in an old link that names a way of watching, the switch itself, and how the logbook and "Set aside" show it.

**The herd has its own score,** which is never added to the heats'. More tags win, and then the earlier last tag.
- Tested: that the page shows the two apart, and sorts by either.

**The score and the logbook's entry belong to the wires on the board.**
- Proved: releasing the cheetah keeps its wires. Logging a run enters that run's own wires and both its scores, and a run that isn't over is never entered. Every score that's read from a saved logbook is the one that its wires get. Wires whose strengths are in steps of 10%, as the slider's are, read back the same from a save, a link or an entry, and their order makes no difference to the motors.
- Tested, after every event of every page test: that the board has the run's wires, that nothing is scored before a release, and that the scores at the end are the whole run's. Two random sessions also compare the score and the logbook on the screen with what they should be.

**The logbook holds twelve runs, and never drops the best for the heats or the best for the herd.** A full book drops its oldest run that is neither.
- Proved: it has at most twelve entries, and none twice. Logging a run loses no other while there's room. A full book loses one of its three oldest, and neither best unless the new run beats it. A best is the earliest run that no other beats, if it tagged anyone.
- Proved: if a saved logbook can be read at all, reading it drops only entries whose wires are rejected as damaged. That the page's own entries are never rejected is only tested.
- Checked whenever a saved logbook is read: that it has at most twelve entries, in order and none twice.
- Tested: that the run that goes is the oldest of those that can, that a book from before the herd opens whole, and what becomes of a damaged save.

**A wiring that hasn't been run isn't lost to a link, a Refit or another tab.** It's stored under its own key from the moment that it's on a board, and is listed under "Set aside" once another has been saved in its place. Changing it by hand lets it go, unless another tab still has it or has set it aside. It leaves the list when it's on a board again, even for a moment as a slider passes through it.
- Proved, however out of date a tab's view of the list is: a save keeps the new wiring, the one that it saves over, and the one that was on that tab's board, unless they're logged or that one was changed by hand. It drops only one that's logged, has just been fitted again, or has just been changed by hand, and that last doesn't undo a setting aside.
- Tested, in two tabs at random that hear of each other at once or late: that the page gives each save the right wirings and stores what it's told to, and that a tab puts its own wiring back when another lets it go. Also that a list from an older version of the page opens whole.
- The limits: if two tabs have the same wiring, and it's changed by hand in one, the other has to hear of that before it's closed. That takes a moment, or longer in a tab that the browser has frozen. While storage is full or blocked, the page says so, and new work isn't kept. A browser that's killed can lose its last minute of saves.

**A touch that scrolls the page changes nothing,** even if it starts on Strength, Delay or the chart. A slider answers a finger when it lifts, or once it has gone 20 pixels sideways.
- Tested, with Chromium's emulated touch: swipes up and down from each slider, and that a tap, a sideways drag, the mouse and the keys still work.

**The toymaker times a slide against a bearing to the same side.** The lead ends at the first tick, from her first dodge on, at which Bearing reaches 25% to either side. It counts from the first tick, from that dodge on, at which Drift reaches 25% to that same side. If Drift didn't get there first, or a search came before the lead's end, the toymaker gives another account.
- Tested: the first cheetah's five leads, and those of drawn cheetahs that only aim, worked out again tick by tick.

**No time in a story is later than the moment on show.** A flurry whose last search is still going on lasts until that moment. For a story, that's the furthest that the replay has been: winding back takes none of it away, so that each line can still be clicked.
- Tested: every time in the stories of drawn wirings, at the end of each chase and at a pause.

It's also proved that a cheetah has at most six wires, with at most one from any signal to any motor.

Everything else is only tested: the pictures, the words, the causes that the toymaker gives for a miss, the controls, saving, and Share, with the dialog that it shows when the clipboard is refused. So is the lesson, that a lone wire from Bearing to Steering misses every gazelle that swerves. That's for the heats with Search off, and the test tries every positive strength, with every delay up to 0.2 s.

## Known bugs

- The herd's story and the toymaker can report dithering, or too many changes of gazelle, when the cheetah only lost sight of one and saw her again.
- The toymaker can say that a gazelle left the view after her first dodge, when she had left it before.
- If two tabs log a run at nearly the same moment, one entry can be lost, since the logbook is saved whole. Its wiring then counts as not run.

REVIEWS.md has inputs for the first two. Its other bugs have been fixed, and its questions settled.

## What the brief and the tickets left open

- A heat ends at a tag, after 10 s, or when the gazelle has been out of view for 1.2 s, or 3 s with Search on.
- Drift is measured against the horizon, so the cheetah's own turning doesn't count.
- A wiring always gives the same chase. Between equal scores, the lower total time to tag is better.
- Changing a wire calls everyone back to their marks. A run is logged, with both scores, once the chase on show has reached its end.
- The herd travels one way at 7.5 m/s. Between dodges, a gazelle that's over 7 m from the middle of the untagged others heads for it, and can hurry 2 m/s above her own pace. So in the herd even Dash's track bends.
- At each tick the tags come before the choice, so the cheetah never watches a gazelle at the tick of her tag.
- The herd's story tells only the watched gazelle's dodges. Changes of gazelle are dithering if each comes within 0.5 s of the last, with no tag between, and they come back to one that it had left.
- Nothing is shown or told of a search at the tag that ends a chase. With Search on, no dithering runs across a search.
- A search after a tag turns to the side of the gazelle that it watched last. Search may win tags that aiming alone can't.
- A skid is named for the ground where it starts.
- Searches are a flurry if each lasts at most 0.5 s, with at most 1 s between them. Its one line in the story stands for their skids too, and for each time that it finds the gazelle it had just lost. Taking up a different one still gets a line.
- The toymaker's account of a miss says how many searches there were and how the last ended. In a heat, it also says how much of any skidding that it counts was a search's.
- A run that tagged nobody isn't a best. The bests are settled with the new run counted, so one that it beats can be dropped for it.
- The logbook's Heats and Herd columns sort by the whole score: tags, and then time.
- Each tab has its own board, and the page opens with the wiring that was saved last in any of them. That's also the one that a link's Undo puts back.
- A double click on a set-aside Refit may count twice. A set-aside wiring may go when the board passes through it, and may stay listed for a while after it's run.
- A damaged saved wiring gives way to the first cheetah's. A logbook that can't be read says so, and the next run sets it aside and starts a new one. In one that can be read, an entry whose wires the board couldn't have made is left out.
- A saved score isn't believed. Each logged wiring is run again as the page opens, which took 0.4 to 0.6 s in Chromium for a full book whose every chase runs to its time limit. A test pins three wirings' heats, so that a change to the physics is noticed before it changes old scores.

## The code

| In site/src | |
|-|-|
| rules/ | The simulation, the score and their claims, with no vars or views |
| words/ | Labels, the story of a chase, and the toymaker's advice |
| paint/ | What's drawn on the canvases |
| views/ | The markup and its styles |
| replay.stet, bench.stet, history.stet, stored_shelf.stet | The page's state: the hunt on show and its clock, the wires being edited, the logbook, and the wirings that haven't been run |

The page uses Stet's look, icons, tabs, dialog, toasts, shortcuts and data_table. The few wirings that are set aside are a plain list, with nothing to sort, the three ways to watch are the look's segmented buttons, and Search is its switch. It leaves out three parts that might have fitted:
- zoomable, because the camera follows the chase by itself, and repaints at each scale.
- panes, because the workbench needs just one width.
- tooltips, because each terminal says what it's for on its face, where a finger can read it too.
