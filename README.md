# A Pole for the Record

This is a pole vaulting game for athletics fans. You build a pole section by section, time the
athlete's moves, and watch the bend throw her over the bar, or backward. A flowing chart shows her
run becoming bend and then height, and where the rest of it went.

It's a web page written in Stet, whose pages are experimental. It has only been tried in Chromium,
and touch has only been emulated.

    stet run --watch    # serves it at http://127.0.0.1:8080, with Node 22.15 or later
    stet prove          # proves its claims
    stet test           # runs its tests, some of them in Chromium
    stet release        # writes the site to site/dist

## A first meet

Open the page for the first time, and leave the sliders as they are. Press the main button four
times, letting her land after each.

| Press | The verdict |
|-|-|
| Jump at 4.00 m | 4.00 m is a new record! |
| Jump at 4.20 m | 4.20 m is a new record! |
| Jump at 4.40 m | 4.40 m is a new record! |
| Jump at 4.60 m | She hit the bar on the way up |

Press "Ask the coach", and she says "Swing sooner, at 0.13 s. That would have cleared it." Set Swing
to 0.13 s and jump again, and the verdict is "4.60 m is a new record!"

From there, try the grip and the stiffness of the six sections, since 5.25 m can be done. Drag along
the chart to go back over a jump. The ? button explains the rest.

## The rules, and what's proved

"Proved" means for every plan and every bar. **Whatever isn't called proved below is only tested.**
That includes the buttons, the words, the painting, the layout, the coach and all of saving. The
proofs of what a control can do rest on Stet's experimental model of a page.

### The jump

A jump is a series of frames, 2 ms apart, from her takeoff to her landing, and nothing between them
is judged or shown. The physics is plausible, tuned to be fun, and only tested. She's a 60 kg rigid
body that changes shape as she hangs from the pole, and the pole has no inertia. The run-up, the
landing and the fall of a snapped pole or a knocked bar are only for the eye.

**She never gains more energy than her run and her muscles supply.** It's proved that in every
frame, the energy of her speed, her height and the pole's bend is no more than her energy at takeoff
and 900 J of muscle work, which comes at no more than 1,600 W. That holds because a ledger checks
each step, and refuses one that would make energy. It's also proved that the chart's nine amounts
add up to that supply, and that the bend's energy follows from how far she has pressed the pole. The
formulas for energy and force are only tested, and so is that the ledger trims no more than
rounding. That the pole is straight at takeoff is checked in every jump.

**Her fold over the bar is free.** It's scripted, and the energy rule and the chart leave out her
limbs' own motion and her turning in the air. It's proved that each step of the fold leaves her
center of mass, its speed and her energy as they were. That her whole flight is unchanged is only
tested.

**A heavier pole always has a slower run-up.** That's proved. That she takes off at that speed, and
moves at the plan's moments, is only tested.

**A section breaks only when it's bent past its own limit.** It's proved that a section that snaps
is past the limit for its stiffness, and that while she holds a whole pole none is. Working out the
bends is only tested.

**The final account keeps the height that she reached,** counted from where she stands. The chart,
its figures and the biggest waste stop at her peak, whether or not she has let go, or else run on to
a later snap, under "When the pole snapped". It's proved that on a whole pole the account is that of
her highest frame, and that the verdict never blames more speed than she had there.

### The judging

**Only a clean clearance raises the record.** It's proved that an attempt can only raise the record
to that jump's bar, and that a jump is a clearance just when all of these hold:

- The pole stayed whole.
- Neither she nor the pole touched the bar in any frame, measured to a millimeter.
- Her hips were above the bar each time that they passed the uprights, and ended beyond them.

She, the pole and the bar are judged as thick as they're painted, without her ponytail, the glows or
the bar's white spot. Her center of mass may pass below the bar. A pole that she lets go of is
scripted, and can knock the bar as it springs straight. Those shapes are only tested, and so are
that the rest of her follows her hips, and that a pole that's still falling when she lands misses
the bar. That she's down within four seconds is checked in every jump.

**The picture agrees with the judge.** It's proved that in every frame, she and a whole pole are
placed for painting just where they're judged. So in a clearance the bar stays up and neither
touches it, and whatever is blamed for a knock is touching the bar's place at that moment.

**A clearance's margin is the nearest that she or the pole came to the bar,** from edge to edge, in
whole centimeters, rounded down. The measure is proved, and showing it is only tested.

### The meet

**Each height allows exactly three attempts in a meet.** Three misses end the meet, and a new one
keeps the record. − and + move the bar until she has missed it. It's proved that she may jump just
when she has fewer than three misses at this height, and that each miss counts until she clears the
bar, passes, or starts a new meet after the third. It's also proved that the bar stays above every
height that she has cleared or passed in the meet.

**A pass is not a jump.** It's proved that she can pass just when she has one or two misses and the
height that a clearance would bring is 6.00 m or less. She gets three attempts there, and the
record, its plan, her best in the meet and the logbook are untouched.

The pass is offered once she has landed, or at once in another tab. It doesn't ask first, keeps the
jump on show, and hands the focus to the main button. It does nothing if another tab has changed the
height that it names.

**The scorecard shows every attempt of this meet.** It's proved that an attempt or a pass is marked
under the bar's height, as in "4.60 m X–", and that nothing else changes until a new meet empties
the card. The heights go up, each once and with no more than three attempts.

**No control gives an attempt back.** Her results change only by an attempt, a pass, a move of the
bar or a new meet. It's proved that each of those steps keeps the rules above, that no control saves
anything but a step or the plan, and that a jump is counted before it begins to play. It's only
tested that one press takes one step, and that the result waits for her to land, though another tab
shows it at once.

### The logbook and the plan

**Every attempt gets exactly one entry, which replays just as it happened.** It's proved that the
entry has the next number, the bar and which attempt it was, that it has an O just when the meet
counts a clearance, and that its replay is the same in every frame. It's also proved that the latest
50 entries are kept unaltered, and so is that of the jump that last raised the record, which
equaling it doesn't do. An entry's verdict, its peak and the number of its meet are only tested.

**Nothing in the logbook changes her results, or shows a jump that she never made.** It's proved
that its buttons can't jump, pass or start a meet, and that only its own entries are replayed or
chosen for comparing. That they don't move the bar, and that those jumps are then shown, is only
tested.

- A replay never announces a record or the end of a meet. "Last bent" follows it, and the chart
  marks its moves until the plan is changed. Watch keeps the focus, and the keys P and S work there.
- The jump on show is compared with the pinned one, or else with the one before it. A pin belongs to
  its tab, and ends at a reload or when its entry goes.
- The comparison comes and goes with the verdict, and subtracts the figures as they're shown. The
  other jump's path is in the picture throughout, with no peak if its pole snapped.
- The record's plan is offered whenever it isn't on the controls. "Use this plan" doesn't scroll,
  and has a tick on each entry whose plan is. Neither asks first.

**You can return to exactly the plan that you had,** however many times you've gone back to the
record's plan or used an entry's. That's proved, and so is that changing the plan leaves her results
alone. It's only tested that "Return to the plan you had" is offered until it's taken, a slider or
another tab changes the plan, or the page is reloaded.

### Saves

The plan is one save in the browser's local storage. Her results are the other, and hold the meet,
the record and the logbook. An attempt is saved as it begins, so a reload or a second tab gives none
back. Older saves still open. One from before the logbook has no entries, even for its record, and
its meet counts as meet 1.

**Nothing is left unsaved without a notice.** She may jump when the browser can't save, but until a
save works, a reload loses those attempts. Each failed save brings the notice, even if the last was
dismissed, and so does the landing of an unsaved jump. It goes when it's dismissed, or when all that
failed has been saved. It lies over the header and moves nothing, and in a window under 1280 px wide
it hides the title and the ? button. It follows the window down the page, except while she's
jumping.

**A save that can't be read is never dropped without a notice.** That save starts afresh, and the
other is kept. A page that was already open keeps what it had. The notice says which save it was,
stays until it's dismissed, and comes back at each visit until that save is replaced.

### The picture and the layout

- While she jumps, the whole picture is in the window with nothing over it. The page scrolls there
  when a jump or a logbook's replay begins or resumes, and when the phone is turned, but not to play
  the latest jump again. You can still scroll away.
- All of her and her peak's label stay in the picture. The camera slides as she climbs, and draws
  back only if that won't hold her takeoff, the bar and her landing. It keeps her and the label out
  from under the verdict, even if that crowds out the bar's label.
- Her peak's label moves aside if it would hide the other jump's peak, or leave no room for its
  label. When one label is over the other, the higher peak's is on top.
- She comes to rest wholly on the mat or clear of it, and slides if she lands near an edge. Her pole
  falls toward the runway, or beside the mat if she has carried it past the uprights.
- From 320 px wide, no label of the chart or its figures is cut or runs into another. A stream's
  name may move or be left off, but a snap is always named.
- No line of the logbook or the verdict breaks between a figure and its unit.
- The replay slider is at least 200 px long, and is above its buttons on an upright phone.
- The picture, the chart and the controls have the first screen. So in a wide window, from its
  seventh height, the scorecard takes the room that's left, and on a laptop that of the two hints.
  Then it scrolls, with its latest heights in view.
- The pass is beside the main button, and its place stays empty while she can't pass.

### Presses and swipes

**A swipe that scrolls the page does nothing else.** Its first 16 px settle it. If it has gone
clearly more along the chart or a slider than across, it's a drag and the page stays still, so up
and down on an upright slider is a drag. Otherwise it can only scroll. A tap sets a slider as the
finger lifts, unless it was stopping a scroll. On the chart, a click or a pen's tap goes to that
moment, and a finger's tap does nothing. A pen, and a tap that stops a scroll, have no test.

**A double click never works a different control** after Watch, the pass, the main button, Play or
"Logbook ↓", though the last two have no test of it. Its second half is a click within 0.9 s and
8 px, unless the wheel has turned, or a tap within 0.5 s and 32 px.

## Known limits

- The coach tries steps of 0.04 s and 3 cm. She can say that no small change helps when one notch
  would clear the bar.
- At 1366 by 768, a long scorecard can show only 13 heights. The rest can be scrolled to.
- With a 24 px font, the record runs off a 390 px screen.
- At 1280 by 500, the main button can cover the slider that has the focus.
- Her peak's label can stand far from her peak, with no line to it.
- On a phone that's scrolled a little, the notice of a failed save can cover − and +.
- A browser that's killed can lose its last minute of saves, and one attempt can be lost if two tabs
  save within a few milliseconds.
- Damage or an edit that leaves a valid save, such as a changed digit, is believed.

## The code

It's all in site/src. The files in the first three rows have no vars or views.

| Part | Files |
|-|-|
| The rules | `pole`, `ledger`, `frame`, `rulebook`, `contact`, `proofs/contact`, `judge`, `jump`, `meet`, `career`, `logbook`, `margin`, `plan`, `revision` |
| The physics | `flex`, `body`, `pose`, `outline`, `technique`, `pit`, `vector` |
| What's shown, as plain values | `river`, `staging`, `props`, `camera`, `report`, `coach`, `comparison`, `area`, `wording` |
| Drawing | `scene`, `framing`, `stadium`, `cast`, `flourish`, `rival`, `labels`, `chart`, `paint` |
| State | `game`, `scorebook`, `playback`, `replay`, `pairing` |
| Presses and swipes | `double_press`, `swipe`, `slider` |
| Views | `app`, `stage`, `energy`, `workshop`, `scoreboard`, `verdict`, `entries`, `changes`, `prose`, `notice`, `help` |
| What tests share | `sample_plans.tests`, `measuring.tests`, `page_steps.tests` |

Keep `rulebook`, the other spec functions and the tests' models apart from the code that they check.
A replay is worked out again from its entry's plan and bar, so a change to the physics or the
judging has to deal with the entries that are saved. `double_press` says which guards a new button
needs, and `notice` says what a new save needs.

The page uses Stet's look, icons, dialog and shortcuts, and extra/data_table for the logbook, which
is its only table. It leaves widgets/range_slider, which has two thumbs where the timing needs
three, and extra/gestures, which is for a surface that a finger can't scroll the page from. It
leaves toasts and Stet's own notice of a failed save, since a verdict or a notice has to stay, and
they would float over the main button or the jump.
