# Reviews

## 2027-01-09, of commit 67539b6

Plans are sections; grip in centimeters; cues in milliseconds. The best plan is 5,5,8,7,4,4; 428;
110/560/1290.

I played the built site in Chromium from 320 to 1700 px wide, by mouse, keyboard and emulated touch.
I tried passes, the coach, 53 jumps with a pin, two tabs, reloads, the Back button, damaged saves,
and full and blocked storage. A tab that's still running the page from before passes refuses to save
over them, and says so.

I also ran the rules on 400,000 random plans and bars. None panicked. In some 6,600 clearances all
of her went over the bar, and in some 6,900 others the falling pole missed it. The two peaks' labels
were apart and in order at ten sizes of picture. I found nothing wrong with the energy, a snap, the
count of attempts or the judging.

### Bugs

**1. Once the notice of a failed save is dismissed, later records are lost without one.**

- Input: at 390 by 844, clear 4.00 m with the best plan. Fill the site's local storage with other
  keys, and clear 4.20 m. "Your changes couldn't be saved on this device." now lies over the main
  button, so press Dismiss. Raise the bar to 5.25 m, clear it, and reload.
- Right answer: a notice that the 5.25 m jump wasn't saved. README.md says "She may jump when the
  browser can't save, and a notice says that it wasn't saved." The earlier one was about another
  jump, and on a phone it has to be dismissed to reach the button.
- What it did: it said "5.25 m beats Isinbayeva!" and showed that record, with no notice. After the
  reload the record was 4.00 m, and the logbook had one entry of the three.

**2. A long scorecard shows 13 heights where the README promises 15.** This one is small.

- Input: at 1366 by 768, in a browser whose scroll bars take up room, clear 4.00 m with the opening
  plan. Set every section to 9, and miss twice and pass at each height until she has missed 5.50 m
  twice. That's 19 heights.
- Right answer: 15 or more in sight. README.md says "At 1366 by 768 at least 15 are in sight."
- What it did: it showed 13, from 4.90 m up, under a sliver of the row before. It's also 13 with 16,
  22 or 25 heights, and 14 with 17, 20 or 23. The rest can be scrolled to.

### For the owner to decide

I saw each of these. They may be as you want them, but could hurt a player.

- **A click that's meant for another jump can pass.** After a miss, the pass button takes the right
  third of the place where the main button was. At 1366 by 768, click near the right end of "Jump at
  4.60 m", miss, and click the same spot. She passes to 4.80 m, unasked and with no way back.
- **One damaged logbook entry costs the record.** With one name misspelled in one entry, the record,
  its plan, the meet and every other entry started afresh. There's a notice, but the page offers no
  way to get them back.
- **A reload loses the plan that was set aside.** Build a plan without jumping, go back to the
  record's, and reload. "Return to the plan you had" is gone, and so is that plan.
- **Two tabs that jump at the same instant count one attempt.** Both showed their jump as jump 1,
  and the scorecard had one X. It took a script to press them together.
- **A changed digit in a save is believed.** A record of 400 that was edited to 600 showed as
  6.00 m, with no notice.
- **Her peak's label can stand far from her peak, with no line to it.** At 1366 by 768 and 5.00 m,
  jump with 12,8,10,6,3,6; 414; 430/470/1140, and then with 9,4,6,7,11,9; 404; 510/1260/1480. "Peak
  3.97 m" is beyond the uprights, while the peak is 0.86 m before them.

## 2027-01-09, second review, of commit 7c9df4e

The code is the same as in the review above, so its two bugs are still open. The opening plan is all
6s; 410; 250/600/950.

I looked where that review didn't. In the built site in Chromium I tried swipes by emulated touch,
double clicks on buttons that move the page, the shortcuts from a slider and with the help open, the
Tab order, short and very large windows, large text and forced colors. Memory leveled off over some
100 jumps in 26 meets, and didn't grow in an idle minute.

I followed the coach's advice to its end from 451 plans near the opening and best ones. I also
searched some 100,000 plans for extremes, such as the highest peak (5.50 m), the longest jump
(2.87 s) and a step that the ledger refuses (none). Nothing panicked, and I found no fault in the
energy, a snap, the attempts or the record.

### Bugs

**1. On a phone, scrolling past the chart rewinds the jump and takes the verdict away.**

- Input: at 390 by 844 with a touch screen, jump four times with the opening plan, and ask the
  coach. To reach the controls, put a finger on the chart, 80 px from its left edge, and swipe
  straight up by 200 px.
- Right answer: the page scrolls, and the jump stays at her landing. README.md says that it's a drag
  "along the chart" that goes back over a moment, and the chart lies between the verdict and the
  controls, nearly as wide as the screen.
- What it did: the page scrolled, and the jump went from 3.59 s back to 0.38 s. The verdict, the
  coach's advice and the comparison went. "Last bent" for section 3 fell from 28.3° to 26.0°, so
  the pole is then built from figures that are too low. Skipping to the landing brought back all but
  the advice. The same swipe during a jump stops her in midair. It rewound on every swipe that I
  tried, up or down, fast or slow, and also at 320 by 700 and 844 by 390.

**2. A double click on Watch can change the plan, and lose the one that was set aside.**

- Input: at 950 by 1000, jump four times with the opening plan. Set the best plan on the sliders,
  and press "Use this plan" on jump 1, so that "Return to the plan you had" is offered. Scroll to
  the end of the page, and double-click Watch on jump 1, with 150 ms between the clicks.
- Right answer: jump 1 replays, and the plan and the offer stay. The help says that Watch "leaves
  your plan as it is".
- What it did: the page went up to the picture, and the second click set section 5 from 6 to 10.
  That was saved, and the offer was gone, and the best plan with it. A double tap at 820 by 1180 set
  section 5 to 7. What's hit depends on where the button is in the window. At 1366 by 768 it was the
  chart for jumps 2 and 4, and the replay stopped at 2.15 s instead of playing.

**3. The coach says that no small change helps, when the smallest one clears the bar.**

- Input: raise the bar to 5.10 m, miss with all 6s; 419; 170/600/1270, and ask the coach. Her own
  advice leads there from the opening plan with a grip of 419.
- Right answer: advice to swing sooner, or at least no claim that nothing small helps. One press of
  the left arrow on Swing, to 0.16 s, clears it by 2 cm: "5.10 m beats Isinbayeva!"
- What it did: it said "No one small change helps. Try a different pole, and time it afresh." Of the
  451 runs of advice that ended in those words, 14 ended one notch of one slider from a clearance, on
  eight different plans.

### For the owner to decide

- **On a phone, a scroll that starts on a slider changes the plan.** At 390 by 844, a swipe straight
  up from three quarters of the way along Swing scrolled the page, and turned 250/600/950 into
  1240/1240/1240. That was saved, and "Return to the plan you had" was gone. A plain slider in
  Chromium does the same, but here the ten of them fill much of the screen, and there's no undo.
- **Large text pushes things off a phone's screen.** At 390 by 844 with the browser's font at 24 px,
  the record and the pass button run past the right edge.
- **In a short, wide window the main button hides the slider that has the focus.** At 1280 by 500,
  Tab goes to "Upside down" and "Let go" while they're under it.
