# The Tin Cheetah

Wire a mechanical cheetah's eyes to its legs and tail, then release it after six clockwork gazelles, each of which dodges in her own way. It starts with one wire, aims straight at its prey, and catches only the gazelle that never swerves. The replay shows why.

It's a web page, written in Stet. Stet's pages are experimental, and this one has been tried only in Chromium.

    stet run --watch    # serves the page, and prints its address
    stet test           # needs Node 22.15 or later, and Chromium
    stet prove
    stet release        # writes the site to site/dist

## How to play

1. **Release the cheetah.** It runs one heat against each gazelle. Choose a gazelle to watch hers.
2. **Read the replay.** The lit wedge is the field of view, and the white lines are sight lines. Beads on the wires swell with what they carry. Drag across the chart to go to any moment.
3. **Rewire it.** Drag from a signal to a motor, or click one and then the other. Set the wire's strength and delay, and release it again. The toymaker has a hint if you want one.

Four wires are enough to tag all six. The browser keeps your wiring and a logbook of runs, and Share copies a link to your cheetah. "How it works" explains each signal, and lists the keys.

## The rules, and how they're checked

**The cheetah acts only on signals from inside its field of view,** which is 75° to each side and 30 m deep. A signal that's already in a wire still arrives, up to 0.4 s later.
- Proved: at each tick of any chase, if the gazelle is out of view then every signal is zero, and if she's in view the eyes register her. Once the signals have been zero for longer than the longest delay, no motor is told anything.
- Tested: that the formula for "in view" is that wedge, the signals' values, the wires' strengths and delays, and that the body follows its orders.

**Turning and acceleration share one limit of grip,** which is 14 m/s² on grass and 6 on dust. The gazelles have the same limit, and the tail adds nothing to it.
- Proved: the forward and sideways pushes together never exceed the surface's grip, apart from rounding. Legs get all that they ask for within it, and a skid uses all of it. Each stride takes its change of speed and heading from that push.
- Tested: that this is the surface underfoot, and that the tracks themselves, measured point by point, stay within the limit.

**Each gazelle chooses her dodge from the chase so far.**
- Proved: her plan at each tick is a function of who she is and of the frames before it. It uses no chance, and nothing about the wires.
- Tested, on examples: that each one dodges as her caption says, and that nobody dodges a cheetah that turns away.

**Each gazelle contributes at most one tag.**
- Proved: a run has one heat for each gazelle, a heat ends at its first touch, and the score is the number of heats that have ended in one.
- Tested: that a touch means being within a meter, and that replaying a tag doesn't score it again.

It's also proved that a cheetah has at most six wires, with at most one from any signal to any motor.

Everything else is only tested: the pictures, the words, the controls, the logbook and the links. So is the lesson, that a lone wire from Bearing to Steering misses every gazelle that swerves. The test tries every positive strength, with every delay up to 0.2 s. With a longer delay the cheetah weaves, and sometimes blunders into one.

## What the brief left open

- The gazelles are chased in separate heats, which are shown side by side, and not as a herd.
- A heat ends at a tag, after 10 s, or when the gazelle has been out of view for 1.2 s.
- Drift is measured against the horizon, so the cheetah's own turning doesn't count.
- A wiring always gives the same chase. Between equal scores, the lower total time to tag is better.
- Changing a wire calls everyone back to their marks. A run is logged once the heat that you're watching has reached its end. The logbook holds twelve runs, and never drops the best.

## The code

| In site/src | |
|-|-|
| rules/ | The simulation, the score and their claims, with no vars or views |
| words/ | Labels, the story of a heat, and the toymaker's advice |
| paint/ | What's drawn on the canvases |
| views/ | The markup and its styles |
| replay.stet, bench.stet | The page's state: the hunt on show and its clock, and the wires being edited |

The page uses Stet's look, icons, tabs, dialog, toasts, shortcuts and data_table. It leaves out three parts that might have fitted:
- zoomable, because the camera follows the chase by itself, and repaints at each scale.
- panes, because the workbench needs just one width.
- tooltips, because each terminal says what it's for on its face, where a finger can read it too.
