# Reviews

## 2027-01-09, at fb64394

Three bugs, all in the screens. I found none in Dot's verdicts, the offers, going back or runs of keys.

I played the built site in Chromium with mouse, key and emulated touch events, in windows from 320 to
1280 pixels wide. Eight random sessions of up to 70 moves agreed with a separate model on every draft,
each guest's steps and the ending's figures. I also tried double clicks and taps, held keys, keys behind
dialogs, a run from an old draft, seven blanks, 307 drafts, damaged links, two tabs at once, a casebook
cut short, dark mode and high contrast. I had no real phone, screen reader or other browser.

Each example starts from `?case=7&level=rookie`, whose thief is Dev, 2001653121. A face is its ten
levels in the sliders' order, with ? for a blank. The bugs were seen on a touch screen of 390 by 800.

### Bugs

1. **The chart's "handed in" label covers another draft's dot, and seems to name it.**
   - Input: choose "Mine is closer" six times, set the sliders from first to last to 2001653121, move
     the freckles to 3, and show Dot.
   - Right: draft 16's dot shows on the "perfect" line, and the label plainly belongs to draft 17, which
     is 2 steps off. SPEC.md has the ending show whether fiddling made the portrait worse.
   - Seen: the label lies on the "perfect" line, over draft 16's dot and inside its yellow ring. The
     chart reads as if the perfect draft was handed in, while the sentence above says that it wasn't.
2. **On a phone, tapping a dot of the chart shows the next draft.**
   - Input: the same game, which has 17 drafts. Tap the very middle of each dot.
   - Right: each dot shows its own draft, with its steps and Dot's verdict on it.
   - Seen: dots 1 to 7 show drafts 2 to 8, and dot 14 shows draft 15. So dot 7, at 19 steps off, gives
     "Draft 8: 18 steps off". With 16 drafts a mouse misses the same eight dots at that width, and
     none at 1280 pixels.
3. **Pinching to zoom changes the portrait if a finger lands on a slider.**
   - Input: in "Adjust features", put one finger on the hair color's track at level 5 and another on the
     words "Face shape". Spread them straight up and down.
   - Right: the portrait stays 3333333333, as it does when one finger scrolls from that spot. The same
     pinch between two labels zooms the page.
   - Seen: nothing zooms, and the portrait becomes 3533333333, as draft 2. If the second finger is on
     the face shape's track at level 1, it becomes 3531333333, and the ending blames "your 2
     adjustments". Moving both fingers up, to scroll, changes the portrait in the same way.

### For the owner to decide

- **Should blanks alone be able to get someone accused?** The fairness proofs leave blanks out. With no
  pick or adjustment at all, ?333?333?3 gets an innocent guest accused, and 3?33??3333 catches Dev.
  31???4???? is only 3 steps off, and also gets an innocent guest accused.
- **Should a slider that's moved with no key or pointer make runs too?** Three such steps on the nose
  made three drafts. I sent the events by script, as a stand-in for a screen reader's swipes.
- **Should quick clicks on "Mine is closer" count?** Six clicks 0.4 seconds apart, which the browser
  was told were one series, moved on by one round. Every click after the first is dropped.
- **Should the ending work in high contrast?** With forced colors, the clues' bars and the thief's
  marks in "How well you remembered" vanish. The dots for "catches the thief" and "too close to call"
  look the same in the chart's legend.
- **Should a casebook that can't be read be mentioned?** One that was cut short disappears without a
  word, and the tally starts again. Its text is kept in storage, under `casebook.unread`.
