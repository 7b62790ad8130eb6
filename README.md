# A Pole for the Record

Build a vaulting pole section by section, time the athlete's moves, and watch the bend throw her
over the bar, or backward. A flowing chart shows her run becoming bend and then height, and where
the rest of it went.

It's a web page written in Stet, whose pages are experimental. It has only been tried in Chromium.

    stet run --watch    # serves it at http://127.0.0.1:8080, with Node 22.15 or later
    stet prove          # proves its claims
    stet test           # runs its tests, some of them in Chromium
    stet release        # writes the site to site/dist

## How to play

Set the stiffness of the six sections, the grip, and the moments when she swings, turns upside down
and lets go. Then jump. Drag along the chart to go back over any moment, and after a miss, ask the
coach or pass to the next height. The opening plan clears 4.40 m, and 5.25 m can be done. Below the
chart is her logbook, where you can watch a jump again, use its plan, and see what changed from one
jump to another. The ? button explains the rest. Your plan, the meet, your record and the logbook
are kept in the browser.

## The rules, and what's proved

**She never gains more energy than her run and her muscles supply.** It's proved that in every frame
of every jump, the energy of her speed, her height and the pole's bend is no more than her energy at
takeoff and 900 J of muscle work, in whole millijoules, and that no step adds more than 1,600 W
would. That holds because the equations of motion only propose each step, and a ledger checks it and
refuses one that would make energy. It's proved that the ledger balances, and that the chart's nine
amounts add up to that supply.

It's proved that while she holds the pole, the bend that's booked is what the pole's table of shapes
gives for the distance from the box to her hands in that frame, and that afterward it's nothing.
Each shape in that table is proved to hold the work of pressing the pole that far. That the pole is
straight at takeoff is checked at run time, in every jump. Only tested are the formulas for her own
energy, the force in each shape, reading between two shapes, and that the ledger trims only
rounding. A test also works the energy out afresh from the corners of the pole that's drawn. Her
speed is that of a rigid body, so it leaves out her limbs' own motion, and her scripted turning in
the air. It's proved that her fold changes her shape and her tilt, and leaves her center of mass,
its speed and her energy as they were. That her whole flight is the same as with no fold is only
tested.

**A section breaks only when it's bent past its own limit.** It's proved that a section that snaps
is past the limit of the stiffness that was chosen for it, and that in a whole pole no section is
past its limit. Those bends are proved to come from the same table and the same distance. Working
out how far each section bends is only tested, against the textbook's elastica and the shape that's
drawn.

**Each height allows exactly three attempts.** It's proved that she may jump if and only if she has
fewer than three misses at this height, that each miss counts, that after a miss she leaves the
height only by clearing it, passing it or ending the meet, and that the bar never comes back to a
height that she has cleared or passed in the same meet.

**A pass is not a jump.** It's proved that she can pass just when she has one or two misses and the
height that a clearance would bring is 6.00 m or less, that it goes to that height with three
attempts, and that it leaves the record, its plan, her best in the meet and the logbook as they
were. Only tested are the button, that it isn't there in midair, that the jump on show stays, and
that a pass reads back from a save.

**The scorecard shows every attempt of this meet, under its own height.** It's proved that an
attempt or a pass adds its mark to the line for the bar's height, and that nothing else on the card
changes until a new meet empties it. Its heights are proved to go up, each once and with no more
than three attempts. Writing those lines as X, O and – is only tested.

**Only a clean clearance raises the record.** It's proved that an attempt changes the record only by
raising it to that jump's bar, and only if the pole stayed whole, neither she nor the pole touched
the bar in any frame, held or not, her hips were above the bar each time that they got past the
uprights, and they ended beyond them. Such a jump always counts. `rulebook` says all that without
the judge's code. There a touch means that any point of a line in her outline or the pole's is near
enough for it to overlap the bar. The two share only her figure, those outlines and the rounding to
a millimeter, which has its own claim. It's proved that the frames run on until she's down, and that
this takes no more than four seconds is checked in every jump. They're 2 ms apart, and nothing
between them is judged or shown. That the rest of her goes the same side of the bar as her hips is
only tested.

**The picture agrees with the judge.** It's proved that from takeoff to landing, the figure and the
unbroken pole that are staged for painting are the ones that are judged. So in a clearance the bar
stays up and neither touches it, and whatever is blamed for a knock is touching the bar's place at
that moment. Only tested are the sizes of her parts, painting them and the pole at those sizes, and
that a pole that's still falling when she lands misses the bar.

**Only an attempt changes the saved record, and no control gives an attempt back.** A career changes
by four kinds of step: an attempt, moving the bar, a pass, and starting a new meet. It's proved that
only a clean attempt changes the record or its plan, and that her misses stay until she clears the
bar, passes to a higher one, or starts a new meet after the third. The compiler checks that no
handler, action or task saves except by `scorebook.enter`, which takes one step, or by the function
that saves the plan, that only the main button's function calls the ones that jump or start a meet,
and that only the pass button's calls the one that passes. It's proved that
`playback.begin` is only given a jump that was entered. No claim stops `playback` from showing one
in some other way. These last claims rest on Stet's experimental model of a page. The one line in
which `enter` hands its step to storage is only tested. So is the fact that one press takes one
step, and that a reload or a second tab gives no attempt back. That can't hold if the browser
refuses or loses a save, as it may when two tabs save within a few milliseconds, or if what's saved
is edited by hand.

**Every attempt gets exactly one entry, which agrees with the scorecard and replays just as it
happened.** It's proved that an attempt adds an entry with the next number, its bar and which of the
three it was, that this has an O just when the meet counts a clearance, and that its replay is the
same jump in every frame. No other step changes the logbook. It's proved that the latest 50 entries
are all there, once each and unaltered, and that the record's is the jump that last raised it. Only
tested are an entry's verdict, peak and meet, that it reads back from a save, and the table that
shows it.

**Nothing in the logbook changes the attempts, the bar or the record, or shows a jump that she never
made.** The compiler checks that only jumping, passing, starting a meet and moving the bar take a
step of the career. That the logbook's buttons don't move the bar is only tested. It's proved that
`playback.replay` is only given an entry that was looked up in the saved logbook, and that the entry
that's chosen to compare with is a different one from the logbook. That the picture and the
comparison then show those jumps is only tested.

**A clearance's margin is the nearest that she or the pole came to the bar.** It's proved that in no
frame is either nearer than the centimeters that are measured, and that in some frame one of them is
nearer than a centimeter more, unless the measure is 10 m. That's by the outlines and the rounding
that a touch is judged by. Putting it in the entry and the verdict is only tested.

**Going back to the record's plan or using an entry's, any number of times, and then returning gives
exactly the plan that you had.** That's proved of the changes to the plan, and so is the rule that a
slider ends the offer only by changing the plan. The compiler checks that `game.change_plan`, which
makes them, takes no step of the career, so it leaves the attempts, the bar and the record alone.
Only tested are the buttons that call it, its saving of the plan, and that the page keeps the offer
through jumps and meets.

**A save that can't be read is never dropped without a notice.** That's only tested, on both saves,
with text that's cut short or has lost a name, whether it's found on opening or just before a save.

**The final account keeps the height that she reached.** It's proved that on a whole pole the
account is taken from the frame in which she's highest, and that in no jump is more speed counted as
waste than she had in that frame. Picking the biggest waste, and running on to a snap, are only
tested.

It's also proved that a heavier pole always has a slower run-up. That she takes off at that speed,
and moves at the plan's moments, is only tested.

The rest of the screen is only tested: the controls, the figures, the words, the coach, the
comparison and its subtraction, that the logbook waits for her to land, where she and the pole come
to rest, that she stays in view, the layout in windows from 320 px up, that the labels of the chart
and of the two peaks keep apart, that the higher peak's is on top, that figures keep their units,
and some pixels of both canvases.

## What was decided

- Three attempts means three at each height in one meet, as in athletics. Three misses end the meet,
  and a new one gives three more and keeps the record. − and + move the bar until she has missed it,
  and after that she can only pass.
- The model is a plausible one, and is tuned to be fun. She's a 60 kg rigid body that changes shape
  as she hangs from the pole. The pole's weight slows her run, but it has no inertia in the jump.
- In the air, only her path is simulated. Her fold over the bar is scripted, and the bar is judged
  against that shape. She may clear it with her center of mass below it.
- Her fold is free. The energy rule counts her as one body, so the chart leaves the fold out, and
  the fold must never change the path of her center of mass.
- A pole that she lets go of is scripted too, and can knock the bar as it springs straight. It falls
  back toward the runway, or beside the mat if she has carried it past the uprights. The run-up, the
  landing and the fall of a snapped pole or a knocked bar are only for the eye.
- She, the pole and the bar are judged as thick as they're painted, shoes and all. Her ponytail
  doesn't knock the bar. The glows and the white spot on the bar don't count either.
- She comes to rest wholly on the mat, or on the ground and clear of it. If she comes down near an
  edge, she slides on or off. Where she rests has no part in the judging.
- All of her stays in the picture, and so does her peak's label. If a jump outgrows the usual view,
  the camera slides as she climbs, and draws back only if that won't hold her takeoff, the bar and
  her landing. It also keeps her and the label out from under the verdict, even if that crowds the
  bar's own label off the right edge.
- While she jumps, the whole picture is in the window with nothing over it, so it's smaller in a
  short window. The page scrolls to it when a jump or a replay from the logbook begins or is carried
  on with, and when the phone is turned. It doesn't stop you scrolling away, and playing the latest
  jump again doesn't scroll.
- The replay slider is at least 200 px long. On a phone held upright it's above the buttons.
- In a window of 320 px or more, no label of the chart or its figures is cut or runs into another.
  A stream's name gives way: it moves along its stream, or is left off. A snap is always named.
- Height energy is counted from where she stands.
- The chart and its figures stop changing at her peak, whether or not she has let go, and the
  biggest waste is that of the same moment. If the pole snaps later they run on to the snap, under
  "When the pole snapped", but the verdict blames no more speed than she had at her peak.
- She may jump when the browser can't save, and a notice says that it wasn't saved. A reload then
  gives those attempts back, and loses a record set with them. Saves stay in the browser's local
  storage, so a browser that's killed can lose its last minute in the same way.
- If the saved results or the saved plan can't be read, a notice says which, that one starts afresh,
  and the other is kept. A page that's open when the damage is done says so too, and keeps what it
  had. The notice stays until it's dismissed, and comes back at each visit until the next save
  replaces the damaged one. Damage that leaves a valid save, such as a changed digit, isn't noticed.
- Going back to the record's plan, or using one from the logbook, doesn't ask first. "Return to the
  plan you had" is then offered, and gives the plan from before the first such press. It lasts
  through jumps, moves of the bar and new meets. It ends when it's taken, when the plan is changed
  by a slider or in another tab, or at a reload. The record's plan is offered whenever it isn't on
  the controls, so both offers may be there at once.

## Passing a height

After one or two misses, once she has landed, she may pass to the height that a clearance would have
brought, unless that's above 6.00 m. It's a fresh height, with three attempts.

- A pass isn't a jump or a clearance. It leaves the record, her best in the meet, the logbook and
  the jump on show as they were. The scorecard keeps the height, as in "4.60 m X–".
- After a pass, − stops 5 cm above the height that she passed. Going back to it would give her more
  than three attempts there, and so could a clearance below it.
- The button is beside the main one, and is there only while she can pass. It doesn't ask first, and
  hands the focus to the main button.
- A pass goes to the height that its button names, or does nothing if another tab has changed that.
  Another tab counts a miss as the jump begins, so it offers the pass from then.
- Passes are part of her saved results, and an older save has none.
- In a wide window, a long scorecard doesn't push the chart down. From its seventh height it takes
  the room that's left below the controls, and on a laptop that of their two hints. Then it scrolls,
  with its latest heights in view. At 1366 by 768 at least 15 are in sight.

## The logbook

The logbook and the comparison are below the first screen, so that the picture, the chart and the
controls keep their room.

- It keeps the latest 50 jumps, and the one that set the standing record. Equaling the record
  doesn't move the mark, and a record from before the logbook has no entry.
- It's part of her saved results, so damage to it gets their notice, and they start afresh with it.
  An older save opens with an empty logbook, and its meet counts as meet 1.
- An entry is saved as the jump begins. The tab that's jumping shows it when she lands, and another
  tab shows it at once, as its scoreboard does.
- An entry keeps the plan, the bar and the result, and a replay is worked out again from the first
  two. So a change to the physics or the judging has to deal with the entries that are saved.
- A clearance's margin is from the edge of the bar to the nearest edge of her or the pole, in any
  frame that's judged. It's in whole centimeters, rounded down.
- A replay from the logbook never announces a record or the end of a meet. "Last bent" follows it,
  and the chart marks its own moves until the plan on the controls is changed.
- The jump on show is compared with the pinned one, or else with the one just before it. A pin
  belongs to its tab, and ends at a reload or when its entry goes.
- A change is the difference of the two figures as they're shown, after rounding. The comparison
  comes and goes with the verdict, and the other jump's path is in the picture throughout. A jump
  whose pole snapped has a path there, but no peak. Her peak's label moves aside if it would hide
  the other's peak, or leave no room for its label. When one label is over the other, the higher
  peak's is on top.
- No line of the logbook or the verdict breaks between a figure and its unit.
- Watch leaves the focus on its button, and the keys P and S work the replay from there. "Use this
  plan" doesn't scroll, and has a tick on each entry whose plan is on the controls.

## The code

It's all in site/src. The files in the first three rows have no vars or views.

| Part | Files |
|-|-|
| The rules | `pole`, `ledger`, `frame`, `rulebook`, `contact`, `judge`, `jump`, `meet`, `career`, `logbook`, `margin`, `plan`, `revision` |
| The physics | `flex`, `body`, `pose`, `outline`, `technique`, `pit`, `vector` |
| What's shown, as plain values | `river`, `staging`, `props`, `camera`, `report`, `coach`, `comparison`, `area`, `wording` |
| Drawing | `scene`, `framing`, `stadium`, `cast`, `flourish`, `rival`, `chart`, `paint` |
| State | `game`, `scorebook`, `playback` |
| Views | `app`, `stage`, `energy`, `workshop`, `scoreboard`, `verdict`, `entries`, `changes`, `prose`, `notice`, `help` |

The page uses Stet's look, icons, dialog and shortcuts, and extra/data_table for the logbook. The
scorecard is a row of chips, and the energy figures and the comparison are lists of names and
values, so those aren't tables. It leaves widgets/range_slider, which has two thumbs where the
timing needs three, and toasts, since a verdict has to stay while the plan is changed. The notice of
an unreadable save is the look's alert, since a toast that stayed would float over the main button,
or over the jump on a phone.
