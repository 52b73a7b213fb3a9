# Sketch the Cake Thief

This is a memory game in HTML and SVG. A face with frosting on it ducks past the kitchen door, and
you're the only witness. You rebuild the face from memory, and Detective Dot accuses the party guest
who looks most like your portrait. The ending shows which features carried it, how close each one
came, and whether your fiddling made the portrait better or worse.

## Running it

The game is written in Stet, whose pages are experimental. It has only been tried in Chromium.

    stet run --watch     # serves it at http://127.0.0.1:8080, and needs Node 22.15 or later
    stet test --scripts  # runs the tests, many of them in Chromium
    stet prove           # proves the claims
    stet release         # writes the site to site/dist

## Playing a case

A *face* has ten features, such as its hair color and its nose, and each has seven *levels*, from 0
to 6. Neighboring levels are one *step* apart, and the steps between two faces are added up over the
features. Skin, shirts and hats aren't features, so they never count.

Your *portrait* starts with every feature at level 3. You change it by picking the closest of six
*offers*, for six *rounds* or as many as you like, and then by adjusting single features with
sliders. You can leave a feature *blank* if you didn't see it. Each change makes a *draft*, and you
can go back to any of them. The keys 1 to 6 pick, and "How to play" lists the rest.

Here is a short case to try.

1. Start the game, and open <http://127.0.0.1:8080/?case=7&level=rookie>.
2. Choose "Watch the door". The thief has short, fair hair.
3. Open "Adjust features". Move the hair length one step toward "cropped", and the hair color all
   the way to "fair".
4. Choose "Show Dot", "Show her" and "Skip to the answer".

The lineup shows that the guests are 19, 23, 23, 15, 23 and 21 steps from your portrait, and the
ending says:

> Caught! Dev took the cake.
>
> Dev was 4 steps closer to your portrait than anyone else. Elementary!

## The rules

What's under **Proved** holds for every case and every move. The other rules rest on the tests. In
particular, it's only tested that a click, key or touch makes the right move, and that the screens
show the rules' answers.

### The party and the look

You get one look, of 6, 4 or 2 seconds. The harder parties have more guests, who look more alike.

**Proved**

- Nothing that you do in a case changes the thief or the lineup.
- The guest at the door has the thief's own face, skin, shirt and hat.
- A case goes from the look to sketching to the ending, and never back. Only the end of the look and
  handing in move it on, and the drafts can only change while you sketch.

**Only tested**

- Inventing the guests comes to an end, and each is the thief about as often, in all 29,997 cases.
- The thief dashes in, stands for the promised time, and dashes out. With reduced motion there are
  no dashes. Either way, the caption and the timer keep step.
- The thief's face is all in view, with no message over it. It's drawn alike in the lineup and the
  casebook, and no guest is drawn while you sketch.
- A case under way doesn't outlast a reload. It takes minutes and rests on a fresh memory, so the
  browser's warning, which it gives while you sketch, is enough.

### Rounds and offers

**Proved**

- The offers never depend on the true face. They depend only on your moves and on one random number,
  which is drawn after the guests and the thief are settled.
- A round about two features offers all six remaining levels of each one that isn't blank, and
  changes nothing else.
- No offer fills in a blank or makes one. There are six unless both of the round's features are
  blank.

**Only tested**

- With the same moves and random number, two different cases have the same sketching screen.
- Every feature has its round, and later rounds make three small changes in each offer.
- The six offers all differ, even with seven blanks.
- A round with no offers has just empty frames and "Next round". The key M is that button, and S
  does nothing.

### Drafts and sliders

A drag or a tap on a slider is one adjustment. So is a *run*, which is the key presses that you make
on one slider before you do anything else.

**Proved**

- Choosing a draft makes its face the portrait.
- Going back straight after a pick, "Mine is closer", an adjustment or a "Didn't see" switch
  restores the portrait with its blanks, its round and its offers.
- No draft is changed or lost, except that a run redraws or drops its own until it ends.
- A run of any length has the same effect as one drag to its last level. Each press changes just its
  own feature of the portrait, and any other move ends the run.

**Only tested**

- A slider that's let go always leaves a draft on show, and Dot is given the portrait that's on
  show.
- Two drags of one slider are two drafts. To get the same by keyboard, leave the slider in between.
- Every key that moves the slider counts in a run, and so does a key that's held down. A press at
  the end of the scale changes nothing.
- A run's draft appears at the first press that changes the level, and it and the portrait follow
  each later press. While the run is back at the level where it began, it has no draft.
- A run also ends when the focus moves elsewhere on the page, or when you drag or tap a slider.
  Going back by its key ends the run and keeps its draft, as the button does.
- A pause doesn't end a run, however long it is. Nor does a visit to another window, or a scroll or
  pinch with a finger that lands on a slider.
- A key that moves a slider in the middle of a drag leaves the drag so far as a draft, and starts a
  run.
- A slider that's moved with no key or pointer, as by a screen reader, makes a draft for each step.

### Blanks

Nobody takes in ten features at a glance, and a guess misleads Dot. So each feature has a "Didn't
see" switch, by its slider and in its round.

**Proved**

- A switch makes one draft in the same round, and changes only its own feature. It's refused just
  when it would make an eighth blank.
- A blank comes back at the level that it last had on the way to that draft.
- Dot counts steps only on the features that you drew. Changing the guests' levels on your blanks
  changes nobody's steps, nor whom she accuses, and a blank's old level doesn't count either.

**Only tested**

- A blank is drawn in dashed pencil, with nothing of its old level, and the poster lists it. Its
  slider is disabled, and hides its thumb.
- Flipping a switch leaves every switch, slider and offer where it was, so a second tap undoes it.
- The lineup, "How well you remembered" and the casebook count steps as Dot does. A blank is never
  called spot on, and a portrait that has one is never called perfect.

### Dot's verdict

**Proved**

- Dot always reaches a verdict. It's the same for the same portrait and lineup, whoever the thief
  is.
- She accuses a guest exactly when everyone else is at least 3 steps further off, and the thief is
  "caught" exactly when she accuses them.
- Otherwise it's a near tie, which takes in everyone within 2 steps of the nearest guest. They're
  listed nearest first, with equals in lineup order.
- With no blanks, a portrait within 3 steps of the thief catches them, and one within 6 gets nobody
  else accused. The starting face gets nobody accused.
- With blanks there's just one promise: if you're within 2 steps on what you drew, nobody else is
  accused.

**Only tested**

- Blanks alone may get someone accused, even an innocent guest.
- In a near tie, Dot names everyone on that list, and the lineup marks them "Maybe". That ends the
  case, since you've seen the lineup, and more sketching wouldn't be from memory.

### The clues and the chart

The ending's *clues* compare the nearest guest with the runner-up, or with the thief if Dot accused
someone else. Its chart has a dot for each draft. The chart has to compare drafts with different
blanks, so in its panel a blank counts as level 3.

**Proved**

- Each feature has one clue, which is how many steps it favors the nearest guest over the other. The
  clues add up to the gap between the two.
- The clues that most favor the nearest guest come first, and blanks come last.
- Of the changes that led to your portrait, adjustments are credited to *fiddling*, switches to
  blanks, and the rest to picking. An adjustment counts even if its feature is blanked later.
  Changes that you went back on are charted, but not counted.
- By the chart's count, no draft is closer than the "best likeness". By Dot's, another may be.

**Only tested**

- The drafts are measured against the thief, and the sentences, bars and chart show the right
  figures. A blank's clue says "not seen", and each draft's verdict is Dot's real one.
- If a draft with blanks reaches the top of the chart, that line says "0 off" in place of "perfect".
- Tapping, clicking or pointing within 16 pixels of a dot shows the draft whose dot's middle is
  nearest. The keyboard reaches every dot.
- "handed in" is above the chart, where it's whole and covers no dot, and has an arrow down to its
  own.
- The chart's foot numbers every draft if they fit, and otherwise every second, third and so on.

### Links and the casebook

"Challenge a friend" copies a link to the same case. The *casebook* keeps your tally and your last
six portraits in the browser.

**Proved**

- Filing a case adds one case to the tally, and one catch if the thief was caught. The newest six
  portraits are kept as they were handed in, blanks included.
- A friend's link hides just the cards with its number and difficulty, and every card keeps its
  place.

**Only tested**

- Each finished case is filed once. A case that's played again counts again, since two people may
  share a browser.
- The casebook is saved and read back with its blanks, and one in the first version's form is read
  too. One that can't be read starts again, without a message.
- A link is read from the address, and a damaged one gives an ordinary game.
- A hidden card says only "Hidden until this case is played", and the tally and what's stored don't
  change. It stays hidden until the link's own case is started, whichever difficulty is chosen, and
  even if you play another case first.
- Links and the casebook keep just a case's number and difficulty, so every case has to keep the
  guests and the thief that it's always had. rules/party.tests pins them all.

### How faces look

None of this is proved.

- Each level of each feature is drawn at its own size or color, and each slider moves toward the
  word at its end. Each step can be seen on the starting face, whose hair darkens, whose parts grow
  and whose freckles can be counted. Sample faces can be read on every screen.
- Every length of hair looks longer than the last, whatever the other features are. The shortest
  stops above the ears, the next comes down to them, and the third shows below them.
- Each step of length changes at least 3% of a small sketch. That's tried for all curls and face
  shapes, with three sizes of ears and three colors, in one of which the hair is also seen to come
  further down. It's tried with the color or the curls blank too.
- A hat and frosting don't disguise the length, on 59 thieves. No cut hides a step of the color,
  curls, eyes, eyebrows or ears, on four awkward faces.
- A blank looks unlike all seven levels, on three faces. On the starting face, no one blank hides a
  step of another feature, and nor do three sets of six or seven.

### Stray clicks and touches

A slider moves only when you tap it, drag along it or use a key on it, but for the first two cases
under "Limits". None of this is proved.

- A quick series of clicks or taps answers one round, and a double click flips a switch once. If a
  slider comes under the pointer meanwhile, the rest of the series leaves it alone, though a finger
  can still drag along it.
- The browser says which clicks are a series. For a slider, taps are one if each lands within half a
  second and 30 pixels of where the last one lifted.
- Scrolling over a slider with one finger changes nothing, and nor does a touch that's interrupted.
- Once a second finger is down, only a drag along a slider moves it, and one that had jumped to the
  first finger goes back. A finger is dragging if its first 15 pixels are more sideways than up or
  down.

## Limits

- A sideways pinch with a finger on a slider moves it, since that can't be told from a drag. Other
  pinches with a finger on a slider change nothing, and don't zoom either.
- A touch that stops a gliding page counts as a tap, and moves a slider that it lands on.
- In high contrast, the clues' bars and the thief's marks vanish, and two kinds of dot look alike.
- With large text, the sketching screen can be wider than a phone.
- In a very short window, the pinned portrait and buttons leave little room for the tools.

## How it's checked

**The proofs** cover site/src/rules, and not the page around it. The one exception is about the
offers' random number. It's in play.stet, and relies on Stet's experimental model of a page. Apart
from Dot's verdict and dealing the offers, nothing is proved to finish without an error. Indexes and
sums that aren't proved safe are checked as the page runs, and so is a saved casebook when it's
read.

**The compiler** checks that no screen can read the case directly, and holds the code to the limits
in package.stet. Only play.stet and the casebook can invent a party from a number, only the first
and last screens can start a case, and only sketching.stet can make a move in one.

**Page tests** read a face by measuring its parts in the SVG, and compare what's shown with answers
that were worked out separately. They play random sessions beside a plain list of drafts, try random
double clicks, pairs of fingers and spots on the chart in several windows, and follow the keyboard's
focus. Their fingers are emulated, and too slow for the browser to count a double tap, so on a
switch they use a double click. Their browser has no scrollbars.

**Paint tests** judge Chromium's screenshots, so they see what the style sheets do, and whether one
part of a face hides another. A small Node program reads the screenshots, so they only run with
`--scripts`. They count pixels as a stand-in for a person's eye, and look only at faces and the
doorway.

## The code

| In site/src | What it has |
|-|-|
| rules/ | Faces, the party, the offers, the drafts and Dot's verdict, with their claims |
| play.stet | The case being played, of which a screen gets only its own part, and the casebook |
| sketching.stet | The moves at the desk, and what keeps a drag, drops it or ends a run |
| pointers.stet | Which clicks and touches weren't meant for what they landed on |
| keys.stet | The keyboard's shortcuts |
| art/ | The cartoon faces, the pencil marks for blanks, the kitchen and Dot |
| screens/ | Each screen and panel, with its styles and its page tests |
| helpers/ | What the tests share, to write a face, read the page, play a case and move a pointer |
| paint/ | The paint tests, and the program that reads their screenshots |

A file's tests are beside it. Drags, runs, double clicks and stray fingers each cross several files,
so each has a test file of its own in screens/.

The page uses Stet's look, icons, tabs, dialogs and shortcuts. It leaves out extra/undo, which keeps
one hidden line of history, where the game shows every draft and keeps its branches. It leaves out
toasts, which would outlast the ending and cover the next thief, and extra/data_table, since the
ending's rows are diagrams with nothing to sort or filter.
