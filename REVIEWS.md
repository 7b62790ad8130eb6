# Reviews

## 2027-01-09, of commit 67539b6

Plans are sections; grip in centimeters; cues in milliseconds. The best plan is 5,5,8,7,4,4; 428;
110/560/1290.

I played the built site in Chromium from 320 to 1700 px wide, by mouse, keyboard and emulated touch.
I tried passes, the coach, 53 jumps with a pin, two tabs, reloads, the Back button, damaged saves,
and full and blocked storage. A tab that's still running the page from before passes refuses to save
over them, and says so.

I also ran the rules on 400,000 random plans and bars. None panicked. In some 6,600 clearances all
of her went over the bar, and in some 6,900 others the falling pole missed it. The two peaks' labels
were apart and in order at ten sizes of picture. I found nothing wrong with the energy, a snap, the
count of attempts or the judging.

### Bugs

**1. Once the notice of a failed save is dismissed, later records are lost without one.**

- Input: at 390 by 844, clear 4.00 m with the best plan. Fill the site's local storage with other
  keys, and clear 4.20 m. "Your changes couldn't be saved on this device." now lies over the main
  button, so press Dismiss. Raise the bar to 5.25 m, clear it, and reload.
- Right answer: a notice that the 5.25 m jump wasn't saved. README.md says "She may jump when the
  browser can't save, and a notice says that it wasn't saved." The earlier one was about another
  jump, and on a phone it has to be dismissed to reach the button.
- What it did: it said "5.25 m beats Isinbayeva!" and showed that record, with no notice. After the
  reload the record was 4.00 m, and the logbook had one entry of the three.

**2. A long scorecard shows 13 heights where the README promises 15.** This one is small.

- Input: at 1366 by 768, in a browser whose scroll bars take up room, clear 4.00 m with the opening
  plan. Set every section to 9, and miss twice and pass at each height until she has missed 5.50 m
  twice. That's 19 heights.
- Right answer: 15 or more in sight. README.md says "At 1366 by 768 at least 15 are in sight."
- What it did: it showed 13, from 4.90 m up, under a sliver of the row before. It's also 13 with 16,
  22 or 25 heights, and 14 with 17, 20 or 23. The rest can be scrolled to.

### For the owner to decide

I saw each of these. They may be as you want them, but could hurt a player.

- **A click that's meant for another jump can pass.** After a miss, the pass button takes the right
  third of the place where the main button was. At 1366 by 768, click near the right end of "Jump at
  4.60 m", miss, and click the same spot. She passes to 4.80 m, unasked and with no way back.
- **One damaged logbook entry costs the record.** With one name misspelled in one entry, the record,
  its plan, the meet and every other entry started afresh. There's a notice, but the page offers no
  way to get them back.
- **A reload loses the plan that was set aside.** Build a plan without jumping, go back to the
  record's, and reload. "Return to the plan you had" is gone, and so is that plan.
- **Two tabs that jump at the same instant count one attempt.** Both showed their jump as jump 1,
  and the scorecard had one X. It took a script to press them together.
- **A changed digit in a save is believed.** A record of 400 that was edited to 600 showed as
  6.00 m, with no notice.
- **Her peak's label can stand far from her peak, with no line to it.** At 1366 by 768 and 5.00 m,
  jump with 12,8,10,6,3,6; 414; 430/470/1140, and then with 9,4,6,7,11,9; 404; 510/1260/1480. "Peak
  3.97 m" is beyond the uprights, while the peak is 0.86 m before them.
