# Reviews

Five of the six bugs below have been fixed. The touch that stops a gliding page is still there, and is
among README.md's limits. The owner has settled every question as the game stood, and README.md has
the answers.

## 2027-01-09, at fb64394

Three bugs, all in the screens. I found none in Dot's verdicts, the offers, going back or runs of keys.

I played the built site in Chromium with mouse, key and emulated touch events, in windows from 320 to
1280 pixels wide. Eight random sessions of up to 70 moves agreed with a separate model on every draft,
each guest's steps and the ending's figures. I also tried double clicks and taps, held keys, keys behind
dialogs, a run from an old draft, seven blanks, 307 drafts, damaged links, two tabs at once, a casebook
cut short, dark mode and high contrast. I had no real phone, screen reader or other browser.

Each example starts from `?case=7&level=rookie`, whose thief is Dev, 2001653121. A face is its ten
levels in the sliders' order, with ? for a blank. The bugs were seen on a touch screen of 390 by 800.

### Bugs

1. **The chart's "handed in" label covers another draft's dot, and seems to name it.**
   - Input: choose "Mine is closer" six times, set the sliders from first to last to 2001653121, move
     the freckles to 3, and show Dot.
   - Right: draft 16's dot shows on the "perfect" line, and the label plainly belongs to draft 17, which
     is 2 steps off. SPEC.md has the ending show whether fiddling made the portrait worse.
   - Seen: the label lies on the "perfect" line, over draft 16's dot and inside its yellow ring. The
     chart reads as if the perfect draft was handed in, while the sentence above says that it wasn't.
2. **On a phone, tapping a dot of the chart shows the next draft.**
   - Input: the same game, which has 17 drafts. Tap the very middle of each dot.
   - Right: each dot shows its own draft, with its steps and Dot's verdict on it.
   - Seen: dots 1 to 7 show drafts 2 to 8, and dot 14 shows draft 15. So dot 7, at 19 steps off, gives
     "Draft 8: 18 steps off". With 16 drafts a mouse misses the same eight dots at that width, and
     none at 1280 pixels.
3. **Pinching to zoom changes the portrait if a finger lands on a slider.**
   - Input: in "Adjust features", put one finger on the hair color's track at level 5 and another on the
     words "Face shape". Spread them straight up and down.
   - Right: the portrait stays 3333333333, as it does when one finger scrolls from that spot. The same
     pinch between two labels zooms the page.
   - Seen: nothing zooms, and the portrait becomes 3533333333, as draft 2. If the second finger is on
     the face shape's track at level 1, it becomes 3531333333, and the ending blames "your 2
     adjustments". Moving both fingers up, to scroll, changes the portrait in the same way.

### For the owner to decide

- **Should blanks alone be able to get someone accused?** The fairness proofs leave blanks out. With no
  pick or adjustment at all, ?333?333?3 gets an innocent guest accused, and 3?33??3333 catches Dev.
  31???4???? is only 3 steps off, and also gets an innocent guest accused.
- **Should a slider that's moved with no key or pointer make runs too?** Three such steps on the nose
  made three drafts. I sent the events by script, as a stand-in for a screen reader's swipes.
- **Should quick clicks on "Mine is closer" count?** Six clicks 0.4 seconds apart, which the browser
  was told were one series, moved on by one round. Every click after the first is dropped.
- **Should the ending work in high contrast?** With forced colors, the clues' bars and the thief's
  marks in "How well you remembered" vanish. The dots for "catches the thief" and "too close to call"
  look the same in the chart's legend.
- **Should a casebook that can't be read be mentioned?** One that was cut short disappears without a
  word, and the tally starts again. Its text is kept in storage, under `casebook.unread`.

## 2027-01-09, a second look, at 0809546

Three more bugs. In each, a click or touch that wasn't meant for a slider moves one, which changes the
portrait and counts as fiddling. The code is as it was at the review above, so its bugs still stand.

I played the built site in Chromium, and found nothing wrong in these:
- Eight Sleuth and Legend cases, whose verdicts, steps and clues agreed with a separate model. With the
  browser's random numbers fixed, all eight had the same offers for the same moves.
- Double clicks on "Show Dot", "Skip to the answer", "Give up" and "Back to the kitchen", a held Enter,
  Caps Lock and the number pad.
- The browser's Back and Forward during a case, and a friend's link on a site that's in a subfolder.
- Storage that's refused, or full and then freed, and Legend's look on a processor slowed 20 times.

I also tried short windows, large text and forced dark mode. Touch was emulated, and I had no real
phone, screen reader or other browser. The examples start from `?case=7&level=rookie`, as above, on a
touch screen of 390 by 800 unless they say otherwise.

### Bugs

1. **A double click or tap in the last round moves the slider that appears under it.**
   - Input: choose "Mine is closer" five times, and then double tap the middle of it. Show Dot.
   - Right: the portrait is 3333333333, as draft 7, and the ending says "No fiddling in this portrait".
     The player never chose a slider. The test "a double click on the last round doesn't move the
     slider that appears under it" asks for the same, and tries only face 1.
   - Seen: the portrait is 3336333333, as draft 8. The ending says "Fiddling made it worse", and "your 1
     adjustment took you 3 steps further away".
   - With a mouse at 1280 by 800, a double click on the middle of face 4 moves the nose, and on face 6
     the mouth. That's easy to miss, since the pick changes the portrait at the same moment. Both
     happened every time, with the clicks 80, 150 and 250 ms apart.
2. **On a narrow screen, a "Didn't see" switch jumps from under the finger, so a second tap changes
   another feature.**
   - Input: with the page at its top, open "Adjust features", and double tap the hair color's switch.
     Or tap it, and tap the same spot a second later to undo it.
   - Right: the double tap gives 3?33333333, since README.md says that a double click flips a switch
     once. The two slow taps give 3333333333. A mouse at 1280 pixels gets both.
   - Seen: the controls drop by 34 pixels at the first tap, and both inputs give 5?33333333, with longer
     hair. It's the same at 360 and 412 pixels, and with a mouse at 390. It didn't happen with the page
     scrolled down by 200 pixels.
   - They jump back up when the last blank goes. In round 1, switch the hair length's blank on and then
     off, and tap that spot again. It picks face 1, and moves on to round 2.
3. **Touching the page to stop it scrolling changes the portrait.**
   - Input: choose "Mine is closer" six times. Flick the page up from its left edge. While it's still
     gliding, stop it with a brief touch near the right end of the face shape's track.
   - Right: the page stops, and the portrait stays 3333333333. README.md says that scrolling over a
     slider with one finger changes nothing, and the same touch on a switch doesn't flip it.
   - Seen: the page stops, and the portrait is 3336333333, as a new draft. Each of five such touches
     that landed on a track moved its slider.

### For the owner to decide

- **Should the "best likeness" be a draft that gets an innocent guest accused?** After the rounds, make
  31???4????, with the blanks first. Go back to draft 7, and hand in 3?33??3333, which catches Dev. The
  ending says "Draft 16 was your best likeness", and beside it "Dot would have accused Ada".
- **Should an adjustment count once its feature is blank?** Move the eyes to 0, blank them and hand in.
  Dot gets just what the blank alone would give her, but the heading is "Fiddling made it worse".
- **Should sketching work in a short window?** At 740 by 280, like a phone on its side, the pinned
  buttons take half the height and the portrait is 51 pixels wide. At 800 by 280 with four blanks,
  "Show Dot" is out of sight until the last 72 of 1,097 pixels of scrolling. At 320 by 180, like a
  laptop zoomed to 400%, no offer can be seen whole, and with blanks 18 pixels are left for the sliders.
- **Should large text fit a phone?** With the browser's font at 24 pixels, the sketching screen is 421
  pixels wide in a window of 390, and "Show Dot" and the sliders' words run off its edge.
