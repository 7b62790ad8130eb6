# A Pole for the Record

Build a vaulting pole section by section, time the athlete's moves, and watch the bend throw her
over the bar, or backward. A flowing chart shows her run becoming bend and then height, and where
the rest of it went.

It's a web page written in Stet, whose pages are experimental. It has only been tried in Chromium.

    stet run --watch    # serves it at http://127.0.0.1:8080, with Node 22.15 or later
    stet prove          # proves its claims
    stet test           # runs its tests, some of them in Chromium
    stet release        # writes the site to site/dist

## How to play

Set the stiffness of the six sections, the grip, and the moments when she swings, turns upside down
and lets go. Then jump. Drag along the chart to go back over any moment, and after a miss, ask the
coach or pass to the next height. The opening plan clears 4.40 m, and 5.25 m can be done. Below the
chart is her logbook, where you can watch a jump again, use its plan, and see what changed from one
jump to another. The ? button explains the rest. Your plan, the meet, your record and the logbook
are kept in the browser.

## The rules, and what's proved

"Proved" means for every plan and every bar. The proofs are about the rules, and have three limits
in common:

- **What you see is only tested.** That's the buttons, the words, the tables, the chart, the
  painting and the layout. So are the coach, the comparison, where she and the pole come to rest,
  and that a result waits for her to land.
- **Saving is only tested.** That includes the rule that a reload or a second tab gives no attempt
  back. An attempt, its entry and its record can all be lost if the browser refuses or loses a save,
  if a save is damaged, or if two tabs save within a few milliseconds. A save that's edited by hand
  is believed if it's still valid.
- **A jump is a series of frames,** 2 ms apart, from her takeoff to her landing. Nothing between
  them is judged or shown.

### The jump

**She never gains more energy than her run and her muscles supply.** It's proved that in every
frame, the energy of her speed, her height and the pole's bend is no more than her energy at takeoff
and 900 J of muscle work, which comes at no more than 1,600 W. That holds because a ledger checks
each step of the motion, and refuses one that would make energy. It's also proved that the chart's
nine amounts add up to that supply, and that the energy of the bend follows from how far she has
pressed the pole.

The physics itself is only tested: the formulas for her energy and the pole's force, and that the
ledger trims no more than rounding. That the pole is straight at takeoff is checked in every jump.

**Her fold over the bar is free.** She counts as one rigid body, so the energy leaves out her limbs'
own motion and her turning in the air. It's proved that each step of the fold leaves her center of
mass, its speed and her energy as they were. That her whole flight is the same as with no fold is
only tested.

**A heavier pole always has a slower run-up.** That's proved. That she takes off at that speed, and
moves at the plan's moments, is only tested.

**A section breaks only when it's bent past its own limit.** It's proved that a section that snaps
is past the limit for its stiffness, and that while she holds a whole pole none is. Working out how
far each section bends is only tested.

**The final account keeps the height that she reached.** It's proved that unless the pole snaps, the
account is that of her highest frame, and that the verdict never blames more speed than she had
there. Picking the biggest waste, and running on to a snap, are only tested.

### The judging

**Only a clean clearance raises the record.** It's proved that an attempt can only raise the record
to that jump's bar, and that a jump is a clearance just when all of these hold:

- The pole stayed whole.
- Neither she nor the pole touched the bar in any frame, measured to a millimeter.
- Her hips were above the bar each time that they passed the uprights, and ended beyond them.

Only tested are the shapes and sizes of her and the pole, that the rest of her goes over with her
hips, and that a pole that's still falling when she lands misses the bar. That she's down within
four seconds is checked in every jump.

**The picture agrees with the judge.** It's proved that in every frame, she and a whole pole are
placed for painting just where they're judged. So in a clearance the bar stays up and neither
touches it, and whatever is blamed for a knock is touching the bar's place at that moment.

**A clearance's margin is the nearest that she or the pole came to the bar.** The measure is proved,
in whole centimeters, rounded down. Putting it in the entry and the verdict is only tested.

### The meet

**Each height allows exactly three attempts.** It's proved that she may jump just when she has fewer
than three misses at this height, and that each miss counts. Her misses stay until she clears the
bar, passes, or starts a new meet after the third. The bar never comes back to a height that she has
cleared or passed in the same meet.

**A pass is not a jump.** It's proved that she can pass just when she has one or two misses and the
height that a clearance would bring is 6.00 m or less. She gets three attempts there, and the
record, its plan, her best in the meet and the logbook stay as they were. That she can't pass in
midair, and that the jump on show stays, are only tested.

**The scorecard shows every attempt of this meet, under its own height.** It's proved that an
attempt or a pass is marked under the bar's height, and that nothing else on the card changes until
a new meet empties it. The heights go up, each once and with no more than three attempts.

**Only an attempt changes the record, and no control gives an attempt back.** Her results change by
four kinds of step: an attempt, a pass, moving the bar and starting a new meet. It's proved that
each keeps the rules above, that no control saves anything but a step or the plan, and that a new
jump is counted before it begins to play. That one press takes just one step is only tested.

### The logbook and the plan

**Every attempt gets exactly one entry, which agrees with the scorecard and replays just as it
happened.** It's proved that the entry has the next number, the bar and which attempt it was, that
it has an O just when the meet counts a clearance, and that its replay is the same in every frame.
The latest 50 entries are kept unaltered, and so is that of the jump that last raised the record. An
entry's verdict, its peak and the number of its meet are only tested.

**Nothing in the logbook changes the attempts, the bar or the record, or shows a jump that she never
made.** It's proved that its buttons can't jump, pass or start a meet, and that only its own entries
are replayed or chosen for comparing. That its buttons don't move the bar, and that the picture and
the comparison then show those jumps, are only tested.

**You can return to exactly the plan that you had,** however many times you've gone back to the
record's plan or used an entry's. That's proved, and so is that changing the plan leaves her results
alone. That the offer lasts through jumps and meets is only tested, and a reload ends it.

**A save that can't be read is never dropped without a notice.** That's only tested, on both saves,
with text that's cut short or has a misspelled name.

**A jump is never left unsaved without a notice.** That's only tested, with the storage full, in
five sizes of window.

**A swipe that scrolls the page does nothing else.** That's only tested, by emulated touch, with
five shapes of swipe from the picture, the chart, the sliders and two buttons.

**A double click on Watch, the pass or the main button never works a different control.** That's
only tested, by mouse and by emulated touch, in five sizes of window.

The proofs of what a control can do rest on Stet's experimental model of a page.

## What was decided

- Three attempts means three at each height in one meet, as in athletics. Three misses end the meet,
  and a new one gives three more and keeps the record. − and + move the bar until she has missed it,
  and after that she can only pass.
- The model is a plausible one, and is tuned to be fun. She's a 60 kg rigid body that changes shape
  as she hangs from the pole. The pole's weight slows her run, but it has no inertia in the jump.
- In the air, only her path is simulated. Her fold over the bar is scripted, and the bar is judged
  against that shape. She may clear it with her center of mass below it.
- Her fold is free. The energy rule counts her as one body, so the chart leaves the fold out, and
  the fold must never change the path of her center of mass.
- A pole that she lets go of is scripted too, and can knock the bar as it springs straight. It falls
  back toward the runway, or beside the mat if she has carried it past the uprights. The run-up, the
  landing and the fall of a snapped pole or a knocked bar are only for the eye.
- She, the pole and the bar are judged as thick as they're painted, shoes and all. Her ponytail
  doesn't knock the bar. The glows and the white spot on the bar don't count either.
- She comes to rest wholly on the mat, or on the ground and clear of it. If she comes down near an
  edge, she slides on or off. Where she rests has no part in the judging.
- All of her stays in the picture, and so does her peak's label. If a jump outgrows the usual view,
  the camera slides as she climbs, and draws back only if that won't hold her takeoff, the bar and
  her landing. It also keeps her and the label out from under the verdict, even if that crowds the
  bar's own label off the right edge.
- While she jumps, the whole picture is in the window with nothing over it, so it's smaller in a
  short window. The page scrolls to it when a jump or a replay from the logbook begins or is carried
  on with, and when the phone is turned. It doesn't stop you scrolling away, and playing the latest
  jump again doesn't scroll.
- A slanting swipe is settled by its first 16 px, however it turns afterward. If it has gone
  clearly more along the chart or a slider than across it, it's a drag, and the page stays still.
  Otherwise all that it can do is scroll. So up and down on one of the six upright sliders is a
  drag. A tap sets a slider as the finger lifts, unless it was stopping a scroll.
- The second half of a double click or tap on Watch, the pass, the main button, Play or "Logbook ↓"
  works no other control, even if the first has moved the page. That's a click within 0.9 s and
  8 px, unless the wheel has turned, or a tap within 0.5 s and 32 px.
- The replay slider is at least 200 px long. On a phone held upright it's above the buttons.
- In a window of 320 px or more, no label of the chart or its figures is cut or runs into another.
  A stream's name gives way: it moves along its stream, or is left off. A snap is always named.
- Height energy is counted from where she stands.
- The chart and its figures stop changing at her peak, whether or not she has let go, and the
  biggest waste is that of the same moment. If the pole snaps later they run on to the snap, under
  "When the pole snapped", but the verdict blames no more speed than she had at her peak.
- She may jump when the browser can't save. Until a later save works, a reload gives those attempts
  back, and loses a record set with them. Saves stay in the browser's local storage, so a browser
  that's killed can lose its last minute in the same way.
- Each save that fails brings a notice, even if the last was dismissed, and so does the landing of a
  jump that wasn't saved. It goes when it's dismissed, or when all that failed has been saved. It
  lies over the header, where it hides the title and the ? in a window under 1280 px wide, and
  moves nothing. It follows the window down the page, except while she's jumping.
- If the saved results or the saved plan can't be read, a notice says which, that one starts afresh,
  and the other is kept. A page that's open when the damage is done says so too, and keeps what it
  had. The notice stays until it's dismissed, and comes back at each visit until the next save
  replaces the damaged one. Damage that leaves a valid save, such as a changed digit, isn't noticed.
- Going back to the record's plan, or using one from the logbook, doesn't ask first. "Return to the
  plan you had" is then offered, and gives the plan from before the first such press. It lasts
  through jumps, moves of the bar and new meets. It ends when it's taken, when the plan is changed
  by a slider or in another tab, or at a reload. The record's plan is offered whenever it isn't on
  the controls, so both offers may be there at once.

## Passing a height

After one or two misses, once she has landed, she may pass to the height that a clearance would have
brought, unless that's above 6.00 m. It's a fresh height, with three attempts.

- A pass isn't a jump or a clearance. It leaves the record, her best in the meet, the logbook and
  the jump on show as they were. The scorecard keeps the height, as in "4.60 m X–".
- After a pass, − stops 5 cm above the height that she passed. Going back to it would give her more
  than three attempts there, and so could a clearance below it.
- The button is beside the main one, and is there only while she can pass. Its place stays empty
  the rest of the time, so neither button ever takes the other's. It doesn't ask first, and hands
  the focus to the main button.
- A pass goes to the height that its button names, or does nothing if another tab has changed that.
  Another tab counts a miss as the jump begins, so it offers the pass from then.
- Passes are part of her saved results, and an older save has none.
- In a wide window, a long scorecard doesn't push the chart down. From its seventh height it takes
  the room that's left below the controls, and on a laptop that of their two hints. Then it scrolls,
  with its latest heights in view. At 1366 by 768 at least 15 are in sight.

## The logbook

The logbook and the comparison are below the first screen, so that the picture, the chart and the
controls keep their room.

- It keeps the latest 50 jumps, and the one that set the standing record. Equaling the record
  doesn't move the mark, and a record from before the logbook has no entry.
- It's part of her saved results, so damage to it gets their notice, and they start afresh with it.
  An older save opens with an empty logbook, and its meet counts as meet 1.
- An entry is saved as the jump begins. The tab that's jumping shows it when she lands, and another
  tab shows it at once, as its scoreboard does.
- An entry keeps the plan, the bar and the result, and a replay is worked out again from the first
  two. So a change to the physics or the judging has to deal with the entries that are saved.
- A clearance's margin is from the edge of the bar to the nearest edge of her or the pole, in any
  frame that's judged. It's in whole centimeters, rounded down.
- A replay from the logbook never announces a record or the end of a meet. "Last bent" follows it,
  and the chart marks its own moves until the plan on the controls is changed.
- The jump on show is compared with the pinned one, or else with the one just before it. A pin
  belongs to its tab, and ends at a reload or when its entry goes.
- A change is the difference of the two figures as they're shown, after rounding. The comparison
  comes and goes with the verdict, and the other jump's path is in the picture throughout. A jump
  whose pole snapped has a path there, but no peak. Her peak's label moves aside if it would hide
  the other's peak, or leave no room for its label. When one label is over the other, the higher
  peak's is on top.
- No line of the logbook or the verdict breaks between a figure and its unit.
- Watch leaves the focus on its button, and the keys P and S work the replay from there. "Use this
  plan" doesn't scroll, and has a tick on each entry whose plan is on the controls.

## The code

It's all in site/src. The files in the first three rows have no vars or views.

| Part | Files |
|-|-|
| The rules | `pole`, `ledger`, `frame`, `rulebook`, `contact`, `judge`, `jump`, `meet`, `career`, `logbook`, `margin`, `plan`, `revision` |
| The physics | `flex`, `body`, `pose`, `outline`, `technique`, `pit`, `vector` |
| What's shown and touched, as plain values | `river`, `staging`, `props`, `camera`, `report`, `coach`, `comparison`, `area`, `wording`, `swipe` |
| Drawing | `scene`, `framing`, `stadium`, `cast`, `flourish`, `rival`, `chart`, `paint` |
| State | `game`, `scorebook`, `playback`, `double_press` |
| Views | `app`, `stage`, `energy`, `workshop`, `scoreboard`, `verdict`, `entries`, `changes`, `prose`, `slider`, `notice`, `help` |

The page uses Stet's look, icons, dialog and shortcuts, and extra/data_table for the logbook. The
scorecard is a row of chips, and the energy figures and the comparison are lists of names and
values, so those aren't tables. It leaves widgets/range_slider, which has two thumbs where the
timing needs three, and toasts, since a verdict has to stay while the plan is changed. It leaves
extra/gestures too, which is for a surface that a finger can't scroll the page from. The notices
about saves are the look's alerts, since a toast that stayed would float over the main button, or
over the jump on a phone. So would Stet's own notice of a failed save, which is turned off.
