# A Pole for the Record

Build a vaulting pole section by section, time the athlete's moves, and watch the bend throw her
over the bar, or backward. A flowing chart shows her run becoming bend and then height, and where
the rest of it went.

It's a web page written in Stet, whose pages are experimental. It has only been tried in Chromium.

    stet run --watch    # serves it at http://127.0.0.1:8080, with Node 22.15 or later
    stet prove          # proves its claims
    stet test           # runs its tests, some of them in Chromium
    stet release        # writes the site to site/dist

## How to play

Set the stiffness of the six sections, the grip, and the moments when she swings, turns upside down
and lets go. Then jump. Drag along the chart to go back over any moment, and after a miss, ask the
coach. The opening plan clears 4.40 m, and 5.25 m can be done. The ? button explains the rest. Your
plan, the meet and your record are kept in the browser.

## The rules, and what's proved

**She never gains more energy than her run and her muscles supply.** It's proved that in every frame
of every jump, the energy of her speed and her height, with the amount that's booked to the pole's
bend, is no more than her energy at takeoff and 900 J of muscle work, in whole millijoules. That
holds because the equations of motion only propose each step, and a ledger checks it and refuses one
that would make energy. It's proved that the ledger balances, and that the chart's nine amounts add
up to that supply. The formulas for energy, her limit on power, and that the equations are good
enough for the ledger to trim only rounding, are only tested.

**A section breaks only when it's bent past its own limit.** It's proved that a section that snaps
is past the limit of the stiffness that was chosen for it, and that in a whole pole no section is
past its limit. Working out how far each section bends is only tested, against the textbook's
elastica and the shape that's drawn.

**Each height allows exactly three attempts.** It's proved that she may jump if and only if she has
fewer than three misses at this height, that each miss counts, that the bar can't be moved after a
miss, and that it never comes back to a height that she has cleared in the same meet.

**Only a clean clearance raises the record.** It's proved that an attempt changes the record only
by raising it to that jump's bar, and only if the pole stayed whole, no touch was found in any
frame, her center crossed above the bar, and she landed beyond it. Such a jump always counts, and
moving the bar or starting a new meet leaves the record alone. Finding a touch, and the moment of
crossing, are only tested.

**The final account keeps the height that she reached.** It's proved that on a whole pole the
account is taken from the frame in which she's highest, and that in no jump is more speed counted as
waste than she had in that frame. Picking the biggest waste, and running on to a snap, are only
tested.

It's also proved that a heavier pole always has a slower run-up.

Everything on the screen is only tested: the controls, the figures, the words, the coach, saving,
where she comes to rest, that she stays in view, and some pixels of both canvases. So is the fact
that a reload or a second tab gives no attempt back.

## What was decided

- The three attempts belong to a meet, as in athletics. Three misses end it, and a new meet starts
  afresh and keeps the record. A height may be passed over until she has missed it.
- The model is a plausible one, and is tuned to be fun. She's a 60 kg rigid body that changes shape
  as she hangs from the pole. The pole's weight slows her run, but it has no inertia in the jump.
- In the air, only her path is simulated. Her fold over the bar is scripted, and the bar is judged
  against that shape. The run-up, the landing and a falling pole or bar are only for the eye, so a
  pole that she has let go of can't knock the bar.
- She comes to rest wholly on the mat, or on the ground and clear of it. If she comes down near an
  edge, she slides on or off. Where she rests has no part in the judging.
- All of her stays in the picture, and so does her peak's label. If a jump outgrows the usual view,
  the camera slides as she climbs, and draws back only if that won't hold her takeoff, the bar and
  her landing. It also keeps her and the label out from under the verdict, even if that crowds the
  bar's own label off the right edge.
- Height energy is counted from where she stands.
- The chart and its figures stop changing at her peak, whether or not she has let go, and the
  biggest waste is that of the same moment. If the pole snaps later they run on to the snap, under
  "When the pole snapped", but the verdict blames no more speed than she had at her peak.

## The code

It's all in site/src. The files in the first three rows have no vars or views.

| Part | Files |
|-|-|
| The rules | `pole`, `ledger`, `frame`, `judge`, `jump`, `meet`, `plan` |
| The physics | `flex`, `body`, `pose`, `technique`, `pit`, `vector` |
| What's shown, as plain values | `river`, `staging`, `props`, `camera`, `report`, `coach`, `wording` |
| Drawing | `scene`, `framing`, `stadium`, `cast`, `flourish`, `chart`, `paint` |
| State | `game`, `playback` |
| Views | `app`, `stage`, `energy`, `workshop`, `scoreboard`, `verdict`, `help` |

The page uses Stet's look, icons, dialog and shortcuts. It leaves extra/data_table, since the
scorecard is a row of chips and the energy figures are a legend, with nothing to sort or filter. It
leaves widgets/range_slider, which has two thumbs where the timing needs three, and toasts, since a
verdict has to stay while the plan is changed.
