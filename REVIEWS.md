# Reviews

## 2027-01-09, at 56ec42c

One bug, which takes a damaged save to see. I found none in ordinary play.

### Tried

All of this was on the released site, in Chromium.

- 54 random games of 45 steps in two tabs, on lessons and made-up secrets, beside a model written
  for this review. Labels, guesses, lead-ins, counts, dots, marks, lists, figures, hints, spares,
  hats, best scores, help and rosettes all agreed with it.
- The model solved all 3,776 secrets that can be made up, and none needs more than ten words. On
  the page, the hardest to search, the one with most stars and one of ten words each opened within
  2.5 s on a busy machine, and hints led to three hats.
- Double clicks, double taps and held keys. Back, a frozen tab, a missed move and full storage.
  Sixteen odd addresses, nineteen odd or damaged saves, and "Surprise me".
- Windows from 320 to 1700 px wide, phones on their side, and a very long guess.

### Bug: damage to a name in the save loses hats, and the player isn't told

**Input.** In lesson 1, chalk BANANA and ACORN. In lesson 7, chalk ATTIC, BELL, IGLOO and ANT. That's
six hats and two rosettes. From another tab, change one letter in the local storage item
`hopscotch`, so that `"slates"` reads `"slatez"`. Look at lesson 1, reload it, and chalk WIG.

**Right answer.** The open page keeps its hats, and after the reload the player is told that the
save is smudged. README.md says "A page that's open when the damage is done goes on with what it
had", and "If a save can't be split into lessons at all, the player is told".

**What it did.** The open page lost all its words, hats and rosettes at once. There was no notice,
then or after the reload. Chalking WIG wrote over both lessons for good.

The same goes for a name inside one lesson, where README.md also has the player told. Each of these
changes to lesson 1 took effect in the open page, and gave no notice there or after a reload:

| Change | What lesson 1 lost |
|-|-|
| `"vowel_first"` to `"vowel_firsz"` | Its words, hats and rosette |
| `"court"` to `"courz"` | Its words |
| `"best"` to `"besz"` | Its hats. Chalking WIG then made its best 3 words, where it had been 2. |
| `"has_rosette"` to `"has_rosettz"` | Its rosette |

Changing `acorn` to `acorz` is handled as README.md says.

### For the owner to decide

README.md names both of these gaps, so they aren't bugs.

- **Should "Rub out spares" leave the fewest words that it can?** Its choice can cost a hat. In
  lesson 7, chalk SNAIL, SPOON, SOUP, KETTLE, FROG, PARROT and BELL. The first three and FROG show
  "spare". A press takes FROG alone, for six words and two hats, and can't be undone with "Put them
  back". Taking the other three by hand leaves four words, for three hats. In the model, of 1,198
  wins that followed the yellow dots, a press left more words than it had to in 79, and fewer hats
  in 38.
- **Should a telescope that's on in another tab count as help?** Open lesson 7 in two tabs. In the
  first, chalk WIG and turn the telescope on. In the second, wash, and chalk ATTIC, BELL, IGLOO and
  ANT. The first still shows the figures, and the second wins the rosette, with "All by yourself!".

The cases in README.md's two open questions went as it says, and cost the player nothing.

## 2027-01-09, a second look, at 13a2ef4

One more bug, which takes a high-contrast theme to see. I found no wrong answer in any game. The
code is as it was for the review above, and that review's bug is still there.

### Tried

All of this was on the released site, in Chromium, with phones and themes emulated.

- All 3,776 secrets that can be made up, each opened on the page and taught by hints, beside a new
  model. Phrases, labels, minimums, guesses, counts and dots all agreed with it. There were always
  five different test words, and each game ended with three hats. None took over 0.5 s to open.
- A save that holds all of those, whole and with one damaged. 2,100 clicks with no reload, and a
  processor slowed six times. None was slow or lost anything more than the damaged secret.
- 1,260 random steps by mouse, touch and Tab, at random scroll positions in 18 sizes of window. No
  word shifted, and the focus was never hidden. The dialogs, lists and squares work by keyboard.
- Serving from a folder, one with a space in its name too. Copying a link and opening it, with and
  without the clipboard API. Blocked storage, quitting, a crash, and Back after another tab's win.
- High contrast, reduced motion, larger default fonts, tooltips, and the names that a screen reader
  gets. Tones play only while sound is on, though I didn't listen to them.

### Bug: with a high-contrast theme, there are no yellow dots or blue marks

**Input.** Turn on forced colors, as a contrast theme in Windows does. I emulated
`forced-colors: active`, which is under Rendering in DevTools. In lesson 7, chalk MUFFIN and SOFA,
and pick "if it has a U" in the list.

**Right answer.** 21 words show a dot and 24 show a mark, in whatever colors, as they do without the
theme. README.md says "A yellow dot means that he has that word wrong", and "blue marks go on the
words that rule out all of those". Nothing else on the screen says which words those are.

**What it did.** In both a dark and a light theme, no dot or mark could be seen, and nor could the
dot beside "He has this word wrong". Each left only a nick in its word's border. So picking from the
lists is of no use, and the player can't see which words he has wrong. In the light theme, the five
test words were also near-white on white until he had passed them, and pale after that.

### For the owner to decide

- **Should a win outlast a crash of the browser?** In lesson 1, chalk BANANA, and ACORN 7 s later,
  for three hats and a rosette. Kill the browser 20 s after that, and open it again. Only BANANA is
  there, with no best score and no notice. Quitting in the usual way keeps the win. Browsers write
  their storage late, which `stet doc PAGES.saving` warns of, and README.md doesn't mention.
- **Should a square's tooltip cover the next control?** At 1280 by 800, chalk a word, and rest the
  pointer on the first square. Its tooltip hides all of "Wash it all away". Move straight down to
  that button, at any speed, and the tooltip stays and takes the first click. After a quick move,
  the same happens to a square that's below another.

Two tabs that move within 5 ms of each other can lose one of the moves, even in different lessons.
At 20 ms apart none was lost, so a player is unlikely to meet that.
