# Sketch the Cake Thief

A memory game in HTML and SVG. A face with frosting on it ducks past the kitchen door, and you're the
only witness. Can Detective Dot pick the thief out of the party from your portrait?

1. **Watch the door.** You get one look, of 6, 4 or 2 seconds. At the harder parties there are more
   guests, and they look more alike.
2. **Pick the closest** of six faces, for six rounds or as many as you like, and then **adjust single
   features**. Leave blank what you didn't see. You can go back to any draft. The keys 1 to 6 pick,
   and "How to play" lists the rest.
3. **Show Dot.** The ending shows whom she accuses, which features carried it, how close each one
   came, and whether your fiddling made the portrait better or worse.

"Challenge a friend" copies a link to the same case, and a damaged link gives an ordinary game. Your
last six portraits and your tally are kept in the browser.

It's written in Stet, whose pages are experimental. It has only been tried in Chromium.

    stet run --watch     # serves it at http://127.0.0.1:8080, and needs Node 22.15 or later
    stet test            # runs the tests, a few of them in Chromium
    stet test --scripts  # also runs the paint tests, which read screenshots
    stet prove           # proves the claims
    stet release         # writes the site to site/dist

## Stray clicks and touches

A slider moves only when you tap it, drag along it or use a key on it. "Limits" has two exceptions.

- A quick series of clicks or taps answers one round. If a slider comes under the pointer meanwhile,
  the rest of the series leaves it alone, though a finger can still drag along it.
- The browser says which clicks are a series. For a slider, taps are one if each lands within half a
  second and 30 pixels of where the last one lifted.
- Once a second finger is down, only a drag along a slider moves it, and one that had jumped to the
  first finger goes back. A finger is dragging if its first 15 pixels are more sideways than up or down.

## Runs of key presses

A *run* is the key presses that you make on one slider before you do anything else. Like a drag, it's
one adjustment with one draft, and so one dot on the chart.

- Every key that moves the slider counts, and so does a key that's held down. A press at the end of
  the scale changes nothing.
- The draft appears at the first press that changes the level, and each later press redraws it and the
  portrait. While the run is back at the level where it began, it has no draft.
- A run ends when the focus moves elsewhere on the page, when you drag or tap a slider, or when you
  make any other move. From then on its draft is as fixed as the rest.
- A pause doesn't end it, however long.
- A slider that's moved with no key or pointer, as by a screen reader, makes a draft for each step.

## Blanks

Nobody takes in ten features at a glance, and a guess misleads Dot. So each feature has a "Didn't see"
switch, by its slider and in its round, which leaves it *blank*.

- Switching it on or off makes one draft, in the same round. Off brings back the level that it had.
  At most seven features can be blank.
- Flipping a switch leaves every switch, slider and offer where it was, so a second tap undoes it.
- A blank is drawn in dashed pencil, with nothing of its old level, and the poster lists it.
- No offer changes a blank or fills it in. A round with one blank offers the other feature's six
  remaining levels, and a round with two has just empty frames and "Next round".
- Dot counts steps only on the features that you drew, and still needs a lead of 3. So do "How well
  you remembered" and the casebook. Blanks come last among the clues, as "not seen".
- Blanks alone may get someone accused, even an innocent guest.
- A portrait with blanks is never called perfect.
- The chart has to compare drafts with different blanks, so in its panel a blank counts as level 3,
  the middle one of 0 to 6. Each draft's verdict is still Dot's real one. Switches are neither picking
  nor fiddling.
- The "best likeness" goes by the chart's count, whatever Dot would have made of that draft.

## The rules, and what's proved

A face has ten features with seven levels each. The *steps* between two faces are the differences in
level, added up, and a portrait's blanks add none. Skin, shirts and hats aren't features, so they
never count. The *offers* are the six faces that a round lets you pick from.

| Rule | Proved | Only tested |
|-|-|-|
| The thief and the lineup are fixed before sketching. | Nothing that you do in a case changes either. The guest at the door has the thief's own face, skin, shirt and hat. | They're drawn alike at the door, in the lineup and in the casebook, and the face is all in view. |
| The variations never depend on the true face. | The offers depend only on your moves and on one random number, which is drawn after the guests and the thief are settled. A round about two features offers all six remaining levels of each one that isn't blank, and changes nothing else. No offer fills in a blank or makes one, and there are six unless both of the round's features are blank. | With the same moves and random number, two different cases have the same sketching screen. The six offers all differ, even with seven blanks, every feature has its round, and later rounds make three small changes in each offer. |
| Dot uses only the portrait, and declines on a near tie. | She always reaches a verdict, and it's the same for the same portrait and lineup, whoever the thief is. She accuses a guest exactly when everyone else is at least 3 steps further off. The thief is "caught" exactly when she accuses them. A near tie takes in everyone within 2 steps of the nearest guest, nearest first, with equals in lineup order. | What she says, and who's marked in the lineup. |
| A blank counts for nobody. | Changing the guests' levels on a portrait's blanks changes nobody's steps, nor whom Dot accuses. The level that a feature had before you blanked it doesn't count either. | The lineup and the reports show those steps, and never call a blank spot on or perfect. |
| A blank can be undone. | A switch makes one draft in the same round, and changes only its own feature. It's refused just when it would make an eighth blank. A blank comes back at the level that it last had on the way to that draft. | The switches, the disabled sliders and the poster's list, in the random sessions and by keyboard. |
| Going back restores a portrait exactly. | Choosing a draft makes its face the portrait. No draft is changed or lost, except that a run redraws or drops its own until it ends. Going back straight after a pick, "Mine is closer", an adjustment or a switch restores the portrait, blanks included, its round and its offers. | The buttons, keys and sliders make the right moves, in random sessions beside a plain list of drafts. A released slider always leaves a draft on show, and scrolling over one with one finger changes nothing. |
| A run of key presses is one adjustment. | A run of any length has the same effect as one drag to its last level. Each press changes just its own feature of the portrait that Dot will be given. Any other move ends the run. | Which keys, pointers and changes of focus carry a run on or end it. The poster and the drafts follow each press, and one thief gets the same ending by keyboard as by dragging. |
| Stray presses change nothing. | Nothing. | Double clicks and taps at random spots where a slider then appears, and random pairs of fingers. A flipped switch moves no switch, slider or offer, in five windows and at several scroll positions. |
| There's no touching up. | A case goes from the look to sketching to the ending, and never back. Only the end of the look and handing in move it on. The drafts can only change while you sketch. | The look lasts as long as promised, with or without reduced motion, and the caption and the timer keep step. The thief is painted in the doorway with no message over them, no guest is drawn while you sketch, and Dot gets the portrait that's on show. |
| Every case is fair. | With no blanks, a portrait within 3 steps of the thief catches them, one within 6 gets nobody else accused, and the starting face gets nobody accused. With blanks there's just one promise: within 2 steps on what you drew, nobody else is accused. | Inventing the guests comes to an end, and each is the thief about as often. Both are tried on all 29,997 cases. |
| A face looks like its levels. | Nothing. | Each level of each feature is drawn at its own size or color, and each slider moves toward the word at its end. As painted, each step changes the plain face, its hair darkens, its parts grow and its freckles can be counted. Sample faces can be read on every screen. |
| A step that Dot counts could have been seen. | Nothing. | Each step of hair length changes at least 3% of a small sketch, for all curls and face shapes, with three sizes of ears and three colors. In one of those colors, it's also seen to come further down. 59 thieves, in hats and frosting, each match their own length best. No cut hides a step of the color, curls, eyes, eyebrows or ears, on four awkward faces. |
| A blank looks like no level. | Nothing. | On three faces, each blank is painted in pencil and differs from all seven levels. It's painted the same whatever level it had. On the plain face, no one blank hides a step of another feature, and nor do three sets of six or seven. Each step of hair length changes 3% of a small sketch with no color or no curls. |
| A friend's link doesn't give its thief away. | The casebook hides just the cards with the link's number and difficulty, and every card keeps its place. | The link is read from the address, and holds until its own case is started. A hidden card has no face, name or result, and the tally and what's stored don't change. |
| The ending adds up. | Each feature has one clue, which is how many steps it favors the nearest guest over the runner-up, or over the thief after a wrong accusation. The clues add up to the gap between those two. Those that most favor the nearest guest come first, and blanks come last. | The sentences and bars show those figures. |
| The chart says whether fiddling helped. | Of the changes that led to your portrait, adjustments are credited to fiddling, switches to blanks, and the rest to picking. No draft is closer than the one called best. All of this counts a blank as level 3, so by Dot's count another draft may be closer. | The drafts are measured against the thief, and the sentences and the chart show those figures. |
| The chart shows the draft that you point at. | Nothing. | Random spots of charts with up to 60 drafts show the nearest dot, and the keyboard reaches each dot. At four widths, "handed in" is whole and clear of every dot, with an arrow to its own. |
| Old links and casebooks stay true. | Only how a new case is filed. It adds one case to the tally, and one catch if the thief was caught. The newest six portraits are kept as they were handed in, blanks included. | All 29,997 cases have the guests and the thief that they've always had. A casebook in the first version's form is read, blanks outlast a reload, and each finished case is filed once. |

**Where the proofs stop.** They cover the rules in site/src/rules, and not the page around them. So
it's only tested that a click, key or touch makes the right move, that the screens show the rules'
answers, and that the casebook is saved and read back. Apart from Dot's verdict and dealing the
offers, nothing is proved to finish without an error. The proof about the offers' random number is in
play.stet, and relies on Stet's experimental model of a page.

**The compiler checks** that no screen can read the case directly, that only play.stet and the
casebook can invent a party from a number, and that only the first and last screens can start a case.
The limits for that are in package.stet. Indexes and sums that aren't proved safe are checked as the
page runs, and so is a saved casebook when it's read.

**Page tests** read a face by measuring its parts in the SVG, and compare faces, figures, sentences and
charts with answers that were worked out separately. They also follow the keyboard's focus round the
screens. Their fingers are emulated, and too slow for the browser to count a double tap, so on a
switch they use a double click. Their browser has no scrollbars.

**Paint tests** judge Chromium's screenshots, so they see what the style sheets do, and whether one
part of a face hides another. A test can't read a screenshot by itself, so a small Node program does
that, and they only run with `--scripts`. They count pixels, which is a stand-in for a person's eye,
and they look only at faces and the doorway.

## Where the brief was silent

- A case under way doesn't outlast a reload. It takes minutes and rests on a fresh memory, so the
  browser's warning, which it gives while you sketch, is enough.
- A casebook that can't be read starts again, without a message.
- A case that's played again counts again, since two people may share a browser.
- From opening a friend's link until its case is started, each card with that number and difficulty
  says only "Hidden until this case is played", whichever difficulty is chosen. Playing another case
  in between doesn't uncover it.
- Every length of hair looks longer than the last, whatever the other features are. The shortest
  stops above the ears, the next comes down to them, and the third shows below them.
- With reduced motion the thief appears, stands for just the promised time, and vanishes. Otherwise
  there's a dash in before that time, and a dash out after it.
- A near tie ends the case. By then you've seen the lineup, so more sketching wouldn't be from memory.
  Dot names every guest who's marked "Maybe", nearest first, with equals in lineup order.
- Tapping, clicking or pointing within 16 pixels of a dot shows the draft whose dot's middle is nearest.
- "handed in" is above the chart, where it covers no dot, and has an arrow down to its own.
- The chart's foot numbers every draft if they fit, and otherwise every second, third and so on.
- Visiting another window is only a pause in a run, and so is scrolling or pinching with a finger
  that lands on a slider. Going back by its key ends the run and keeps its draft, as the button does.
- Two drags of one slider are two drafts. To get the same by keyboard, leave the slider in between.
- A key that moves a slider in the middle of a drag leaves the drag so far as a draft, and starts a run.
- In a round with no offers, the key M is "Next round", and S does nothing.
- A blank's slider hides its thumb, and a double click flips a switch once.
- If a draft with blanks reaches the top of the chart, that line says "0 off" in place of "perfect".
- "Fiddling" is the single-feature adjustments that led to the portrait you handed in. Those you went
  back on are charted, but not counted. One counts even if its feature is blanked later.
- The clues compare the nearest guest with the runner-up, or with the real thief if Dot accused
  someone else.
- Links and the casebook keep just a case's number and difficulty, so a change to how guests are
  invented would change what they show. The tests in rules/party.tests pin every case.

## Limits

- A sideways pinch with a finger on a slider moves it, since that can't be told from a drag. Other
  pinches with a finger on a slider change nothing, and don't zoom either.
- A touch that stops a gliding page counts as a tap, and moves a slider that it lands on.
- In high contrast, the clues' bars and the thief's marks vanish, and two kinds of dot look alike.
- With large text, the sketching screen can be wider than a phone.
- In a very short window, the pinned portrait and buttons leave little room for the tools.

## The code

| In site/src | What it has |
|-|-|
| rules/ | Faces, portraits, the party, the variations, the sketchbook and the detective, with their claims. No vars or views |
| play.stet, keys.stet | The case being played, of which a screen gets only its own part, and the shortcuts |
| presses.stet | Which clicks and touches weren't meant for what they landed on |
| art/ | The cartoon faces, the pencil marks for blanks, the kitchen and Dot |
| screens/ | Each screen and panel, with its styles and its page tests |
| paint/ | The paint tests, and the program that reads their screenshots |

The page uses Stet's look, icons, tabs, dialogs and shortcuts. It leaves out extra/undo, which keeps
one hidden line of history, where the game shows every draft and keeps its branches. It leaves out
toasts, which would outlast the ending and cover the next thief, and extra/data_table, since the
ending's rows are diagrams with nothing to sort or filter.
