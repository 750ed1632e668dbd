# Reviews

## 2027-01-09, at 56ec42c

One bug, which takes a damaged save to see. I found none in ordinary play.

### Tried

All of this was on the released site, in Chromium.

- 54 random games of 45 steps in two tabs, on lessons and made-up secrets, beside a model written
  for this review. Labels, guesses, lead-ins, counts, dots, marks, lists, figures, hints, spares,
  hats, best scores, help and rosettes all agreed with it.
- The model solved all 3,776 secrets that can be made up, and none needs more than ten words. On
  the page, the hardest to search, the one with most stars and one of ten words each opened within
  2.5 s on a busy machine, and hints led to three hats.
- Double clicks, double taps and held keys. Back, a frozen tab, a missed move and full storage.
  Sixteen odd addresses, nineteen odd or damaged saves, and "Surprise me".
- Windows from 320 to 1700 px wide, phones on their side, and a very long guess.

### Bug: damage to a name in the save loses hats, and the player isn't told

**Input.** In lesson 1, chalk BANANA and ACORN. In lesson 7, chalk ATTIC, BELL, IGLOO and ANT. That's
six hats and two rosettes. From another tab, change one letter in the local storage item
`hopscotch`, so that `"slates"` reads `"slatez"`. Look at lesson 1, reload it, and chalk WIG.

**Right answer.** The open page keeps its hats, and after the reload the player is told that the
save is smudged. README.md says "A page that's open when the damage is done goes on with what it
had", and "If a save can't be split into lessons at all, the player is told".

**What it did.** The open page lost all its words, hats and rosettes at once. There was no notice,
then or after the reload. Chalking WIG wrote over both lessons for good.

The same goes for a name inside one lesson, where README.md also has the player told. Each of these
changes to lesson 1 took effect in the open page, and gave no notice there or after a reload:

| Change | What lesson 1 lost |
|-|-|
| `"vowel_first"` to `"vowel_firsz"` | Its words, hats and rosette |
| `"court"` to `"courz"` | Its words |
| `"best"` to `"besz"` | Its hats. Chalking WIG then made its best 3 words, where it had been 2. |
| `"has_rosette"` to `"has_rosettz"` | Its rosette |

Changing `acorn` to `acorz` is handled as README.md says.

### For the owner to decide

README.md names both of these gaps, so they aren't bugs.

- **Should "Rub out spares" leave the fewest words that it can?** Its choice can cost a hat. In
  lesson 7, chalk SNAIL, SPOON, SOUP, KETTLE, FROG, PARROT and BELL. The first three and FROG show
  "spare". A press takes FROG alone, for six words and two hats, and can't be undone with "Put them
  back". Taking the other three by hand leaves four words, for three hats. In the model, of 1,198
  wins that followed the yellow dots, a press left more words than it had to in 79, and fewer hats
  in 38.
- **Should a telescope that's on in another tab count as help?** Open lesson 7 in two tabs. In the
  first, chalk WIG and turn the telescope on. In the second, wash, and chalk ATTIC, BELL, IGLOO and
  ANT. The first still shows the figures, and the second wins the rosette, with "All by yourself!".

The cases in README.md's two open questions went as it says, and cost the player nothing.
