# Sketch the Cake Thief

A memory game in HTML and SVG. A face with frosting on it ducks past the kitchen door, and you're the
only witness. Can Detective Dot pick the thief out of the party from your portrait?

1. **Watch the door.** You get one look, of 6, 4 or 2 seconds. At the harder parties there are more
   guests, and they look more alike.
2. **Pick the closest** of six faces, for six rounds or as many as you like, and then **adjust single
   features**. You can go back to any draft. The keys 1 to 6 pick, and "How to play" lists the rest.
3. **Show Dot.** The ending shows whom she accuses, which features carried it, how close each one
   came, and whether your fiddling made the portrait better or worse.

"Challenge a friend" copies a link to the same case. Your last six portraits and your tally are kept
in the browser. A case that's under way isn't, so a reload abandons it.

It's written in Stet, whose pages are experimental. It has only been tried in Chromium.

    stet run --watch    # serves it at http://127.0.0.1:8080, and needs Node 22.15 or later
    stet test           # runs the tests, a few of them in Chromium
    stet prove          # proves the claims
    stet release        # writes the site to site/dist

## The rules, and what's proved

A face has ten features with seven levels each. The *steps* between two faces are the differences in
level, added up. Skin, shirts and hats aren't features, so they never count.

| Rule | Proved | Only tested |
|-|-|-|
| The thief and the lineup are fixed before sketching. | No action in a case changes either. | The face at the door is the thief's. |
| The variations never depend on the true face. | Two witnesses with the same seed who act alike get the same offers, whatever the party. | The page draws that seed afresh, and not from the case. The six all differ. |
| Dot uses only the portrait, and declines on a near tie. | The same portrait and lineup give the same finding, whoever the thief is. She accuses a guest exactly when everyone else is more than `near_tie` steps further off. | That `near_tie` is 2, and that steps are counted as described above. |
| Going back restores a portrait exactly. | No move changes or loses a draft, and turning to one shows its face. Going back after a change restores the portrait and its six offers. | The buttons, keys and sliders make the right moves. |
| There's no touching up. | A case never returns to an earlier stage, and the drafts can only change while sketching. | No guest is drawn while you sketch. |
| Every case is fair. | A portrait within 3 steps of the thief gets them accused, and one within 6 never gets anyone else accused. The starting face gets nobody accused. | Inventing the guests comes to an end, and each is the thief about as often. Both are tried on all 29,997 cases. |
| The ending adds up. | The clues' weights add up to the gap between the two guests. Picking and fiddling together account for the change from the first draft to the one handed in, and no draft is closer than the one called best. | How that change is split between the two, and which two guests are compared. |

The proofs are about site/src/rules, and about calls that return. Nothing that's drawn is proved. Page
tests read back the faces, figures, sentences and charts, and compare them with answers that were
worked out separately.

## Where the brief was silent

- A near tie ends the case. By then you've seen the lineup, so more sketching wouldn't be from memory.
- "Fiddling" is the single-feature adjustments that led to the portrait you handed in. Those you went
  back on are charted, but not counted.
- The clues compare the nearest guest with the runner-up, or with the real thief if Dot accused
  someone else.
- Links and the casebook keep just a case's number and difficulty, so a change to how guests are
  invented would change what they show. The ending's tests pin one case.

## The code

| In site/src | What it has |
|-|-|
| rules/ | Faces, the party, the variations, the sketchbook and the detective, with their claims. No vars or views |
| play.stet, keys.stet | The case being played, and the shortcuts |
| art/ | The cartoon faces, the kitchen and Dot |
| screens/ | Each screen and panel, with its styles and its page tests |

The page uses Stet's look, icons, tabs, dialogs, toasts and shortcuts. It leaves out extra/undo, which
keeps one hidden line of history, where the game shows every draft and keeps its branches. It also
leaves out extra/data_table, since the ending's rows are diagrams with nothing to sort or filter.
