# Teaching the Visitor Hopscotch

You know a secret spelling rule. A polite visitor from another planet doesn't, and you may only
teach him by example. After each word that you chalk, he takes up the simplest rule that fits ("a
word is allowed if I could eat it") and hops through five test words, usually into a puddle. Each
star in the sky is a misunderstanding that he still has up his sleeve. Put them all out, with as few
words as you can, and it dawns on him.

- **Pick a word** to chalk it in one of the twelve squares, and pick it again to rub it out. A
  yellow dot means that he has that word wrong.
- **Look ahead** in the list of what he'll try next, or of what's hardest to rule out. Pick some,
  and blue marks go on the words that rule out all of those.
- **Look through the telescope** to see how many stars each word would put out, or bring back.
  While it's on, one press rubs out the words that are spare.
- **Earn three hats** in each of twelve lessons by using the fewest words possible. Hints and the
  telescope cost no hats.
- **Earn a rosette** by doing that without either.
- **Make up a secret** with the pencil, and send its address to a friend.

Your squares, best scores and rosettes are kept in the browser. The page is written in Stet, whose
pages are experimental, and it has only been tried in Chromium. It needs Node 22.15 or later to
build.

    stet run --watch     # serves it at http://127.0.0.1:8080
    stet test --scripts  # runs the tests, a few of which need Chromium
    stet prove           # proves the claims
    stet release         # writes the site to site/dist

## The rules that it keeps

A *rule* allows everything, or nothing, or asks for one or two of 26 features or their opposites,
joined by "and" or "or". The *simplest* has the least fuss, which the page's help adds up for you.
Among equals he always takes the first in a fixed order. "Everything" comes before "nothing", and
the rest go by their first part, then alone before "and" before "or", then by their second part.
Parts go as the table in features.stet does, with all the opposites last. He also notices four
things about what words mean, but a secret is only ever about spelling.

**What he says** is about what just happened, and he's never wrong about whether his guess changed.

- After a word is chalked, he remarks on it, and says whether it changed his mind.
- After a rub-out that leaves some words, he says "No more SOFA? I shall forget that I saw it.", and
  then "Then I must think again:" if his guess changed, or "No matter. I still think:" if it didn't.
- After "Rub out spares", he says "Tidying up? I shall forget whatever has gone.", and goes on as
  after any rub-out.
- When he finds words without having seen the move, he remarks on the last, and says "Where was I?
  Ah, yes:". That's on opening a lesson, after "Put them back", and after another tab has changed
  its squares. It's also after a move in a tab that hadn't yet heard of such a change.
- Whenever the squares are empty, he says good evening.

**After a wash,** the same button reads "Put them back", and restores those words in their order,
with his guess and the best score as they were. The offer is made only in the tab that washed. It
ends when a word is chalked in that lesson, in any tab, or when the player leaves the lesson or
reloads.

**The telescope** belongs to one tab, and is off whenever a lesson is opened. While it's on:

- A word that isn't chalked shows how many stars chalking it would put out, as "−119", or nothing if
  none. It does so even when the squares are full, and there's no room to chalk it.
- A chalked word shows how many would come back if it alone were rubbed out, as "+293", or "spare"
  if none. Its square shows that in place of the tally.

**"Rub out spares"** is shown only while that tab's telescope is on, and is disabled when no chalked
word is spare.

- A press takes as many of the words that showed "spare" as can go together without bringing back a
  star. So it never changes his guess or undoes a success. The others close up in their order.
- Between equal choices, it takes the one that rubs out the last square on which they differ.
- It leaves no word spare, unless its tab has missed another's move. A word that the tab didn't show
  as spare then stays for the next press.
- It's one move, which is saved and scored as a rub-out is, and doesn't offer "Put them back".
- The telescope stays on, and takes the keyboard's focus.

**The lists.** A lesson opens on "Next up his sleeve", which has the four that follow his guess.
"Hardest to rule out" has the four that the fewest words rule out, of all that are left, his guess
included. Ties go in the order that he thinks of them. A pick counts only while it's in the list
that's chosen, and counts again if it comes back. Folding the list away on a phone keeps its picks.

**Help.** A secret's squares become helped when the player asks for a hint, turns the telescope on,
or moves while it's on. Lists and picks aren't help.

- That lasts, through reloads and in every tab, until a move takes the last word from the squares
  with that tab's telescope off. Words that were helped when washed are helped when put back.
- A hint shows only while the squares are helped, so an old one can't be had again for nothing.
- Hints, the telescope, lists and picks never change the squares, his guess, what he says, the best
  score or the offer to put words back. But help is saved, so a tab that had missed another's move
  learns of it then.

**The rosette** is earned by chalking or rubbing out a word, so that unhelped squares hold a
shortest lesson. It's earned at that moment, whatever is chalked next. Putting words back doesn't
earn it. It's the secret's for good, and shows on the lesson's link and in every later report, which
adds "won earlier" if these squares wouldn't earn it.

The page can't know what a player remembers. Someone who takes hints, washes, and chalks the same
words again earns the rosette. So does someone who reads them off a telescope that was left on in
another tab.

**The words stay put.** No move shifts them on the page, at any width from 320 px up. Nor does
switching the telescope or the list, or "Helped" or a rosette appearing.

**On a phone,** which is 760 px wide or less, the count, Hint and the telescope stay at the foot of
the window, with "Rub out spares" just above the telescope while that's on. "List" opens the list
above them. At 340 by 640, each lesson opens with a row of words in view.

**A tooltip** never takes a click, and goes as soon as the pointer reaches another control.

**With a high-contrast theme,** the page takes the theme's colors, apart from the street, which
keeps its own sky. A dot is still round and yellow, and a mark is still a blue diamond. They stand
out by at least 3 to 1, and so do the words, figures, stars, squares, picks and hats.

**What's kept.** Each secret has its own squares, best score and rosette, and is helped or not.

- A save from before there were rosettes keeps its squares and hats, and starts unhelped, with none.
- A readable best score or rosette is taken on trust. Whoever edits one cheats only themselves.
- A made-up secret that's worded like a lesson is that lesson's secret, and shares all that's kept.
- A made-up secret is found again by its address.
- Once the page has shown any of that for five seconds, it outlasts a crash of the browser. It comes
  back a moment after the page opens, in place of any move that was made in that moment.
- If two tabs move within a few milliseconds, one of the moves may be lost.
- A save from any earlier version loads whole, with no notice.
- If one saved lesson or made-up secret is damaged, or is there twice, only what's kept for it
  goes. The player is told on each visit, until a move or some help writes the save again.
- If a save can't be split into lessons at all, the player is told, and starts afresh.
- A page that's open when the damage is done goes on with what it had, and its next move saves it.
- A name that no version of the page has written is damage like any other. One that stands beside
  whole lessons costs nothing, but the player is still told.
- Damage that leaves a believable save can't be noticed, as when one secret's name turns into
  another's.

**Proved,** for every secret and every choice of examples:

- Each example is labeled as the secret labels it.
- The visitor always has a guess. It fits every example, no rule that fits them is simpler, and no
  equally simple one that fits them is earlier in the fixed order.
- He can't see the secret: the same examples give the same guess, whatever the secret is.
- A lesson succeeds exactly when the guess and the secret agree on all 60 words, however they're
  phrased. That's also exactly when no misunderstanding is left.
- "It can be done with 4" is the true minimum, for made-up secrets too: some four words teach him,
  and no fewer do. A lesson that succeeds earns three hats with the minimum, two with up to two more
  words, and otherwise one.
- A hint to chalk a word keeps a shortest lesson within reach, and a hint to rub one out names the
  first word that put it out of reach. There's a hint unless the squares hold a shortest lesson.
- On the test words he lands just where his guess says to, and he gets them all right only if the
  lesson has succeeded.
- The squares never hold more than twelve words, or one word twice. Chalking puts a new word in the
  next square, if there is one. Rubbing out takes just that word, and the others keep their order.
  Washing takes them all.
- Washing and putting back leaves the squares, his guess, the best score and the rosette as they
  were, even with help in between. Helped words come back helped. Putting back never replaces a word
  that's in the squares.
- A move changes the best score only if the lesson then succeeds, and never makes it worse. It
  changes nothing that's kept under another secret's name.
- He never says that his guess has stayed when a move has changed it, or that it has changed when it
  has stayed.
- Chalking or rubbing out a word changes the count of misunderstandings by exactly the number that
  the telescope finds for it. Writing that as "−119" or "spare" is only tested.
- "Rub out spares" takes only words that showed "spare", adds none, and keeps the others' order. It
  brings back no star and undoes no success. No other choice of those words does that with fewer
  left, and a tie goes by the last square that differs. It leaves no word spare, unless its tab has
  missed another's move. That his guess stays is only tested.
- "Hardest to rule out" lists four of the misunderstandings that are left, or as many as there are.
  The hardest is first, and none that's left out is harder. That none is listed twice, the number of
  words beside each, and the order of ties are only tested.
- A word gets a blue mark exactly when there are picks and it rules out every one of them.
- Help marks that secret's squares as helped, and changes nothing else that's kept. A move with the
  telescope on is helped too. The mark goes only when a move with the telescope off takes the last
  word.
- A rosette is earned exactly when a word is chalked or rubbed out, with no help, so that the lesson
  succeeds with the minimum. Helped squares never earn one, and no move or help takes one away.

**Where the proofs stop.** They're about the game's rules, in site/src/rules, hopping.stet and
speech.stet.

- They don't cover what the page tells the rules, such as what a tab showed or whether its telescope
  is on, or what the page draws from their answers.
- They don't cover keeping a player's progress. What a move does to a secret's squares, best score,
  help and rosette is proved. That it starts from what was saved for that secret, and that the
  result is saved and read back, is only tested.
- They take as given which words a rule allows, and how much fuss it is.
- They say what the search for a shortest lesson finds, but not that it ends. The minimum is proved
  of `Topic.new`, the only way to make a Topic, so any other way that's added needs the same claims.

**Only tested:**

- That a rule's phrase means what the rule does. A separate reader of the English is compared with
  all 5,462 rules on all 60 words. Which words are food, animals, small or noisy is taken from the
  table of words, and only spot-checked.
- That fuss is added up as the help says, and that the count of misunderstandings is exact. A plain
  version of the game, which works from the phrases, has to give the same guesses and counts. It
  also finds the minimum of all twelve lessons and four made-up secrets, by trying every choice.
- That the search ends, and that every secret can be taught in twelve squares. The test tries each
  one that can be made up.
- That the page shows the true labels, guess, yellow dots, test hops and minimum. Every lesson is
  played beside the plain version, once with hints and once at random.
- That the page shows the telescope's true figures, to screen readers too, and the true hardest
  four. The plain version finds a figure by making the move and counting again.
- That "Rub out spares" is enabled just when a word is spare, and leaves the words that the plain
  version would. Also that it keeps the focus on a control, and works in a tab that's missed a move.
- That the blue marks are those of the picks that are listed.
- That every hint and look through the telescope is counted as help, and that help, lists and picks
  leave the game on the page as it was. Games in two tabs are checked against the rules above.
- That the dots, marks and telescope's figures can be seen, with no theme and with Chromium's dark
  and light high-contrast ones. test/dots.mjs finds the yellow and the blue in pictures of the page.
  test/contrast.mjs also checks that no text or drawing in a lesson fades in either theme.
- Which of his lines he says after what, and when "Put them back" is offered. Both are tried in two
  tabs, including one that misses the other's moves.
- That a damaged lesson is told apart from the rest, which load as they were left. Fourteen kinds of
  damage are tried, and each name in a save is misspelled at each letter. What each earlier version
  wrote is loaded for all 3,776 secrets.
- That progress outlasts a crash. test/crash.mjs kills Chromium after a win, and a crash is acted
  out after each step of some games in two tabs. No test cuts the power.
- That no move shifts a word or changes the page's height, at fifteen widths. Nor do the telescope,
  the lists, "Helped" or a rosette, at five.
- That a phone keeps its bar in view, "Rub out spares" included, and opens each lesson with a row of
  words. At 340 by 640 there are 10 px to spare in DejaVu Sans, so a wider font could use them up.
- That no tooltip hides the control under the pointer. test/tooltips.mjs tries each, at four widths.
- That the bubble's tail reaches him, and that the captions are large enough on a phone.
- That the square or word with the keyboard's focus is never hidden, at six sizes of window.
- That the chalk spells each word, and that a tick means allowed. The tests read the strokes back,
  against a list of shapes that was checked by eye.
- That there are five test words. Also the squares' tallies, the stars, saving, links, and the rest
  of what the page says.

**Checked at run time:** a saved lesson is used only if it has no unknown name, and its squares hold
at most twelve different words from the vocabulary. A link's secret is used only if it's about
spelling, and allows some words and forbids others. The player is told if either is refused.

No test listens to the sounds or watches the animations. The only hues that one sees are those of
the dots and marks: the test for green and pink reads the style sheets.

## Where things are

| In site/src | What it has |
|-|-|
| rules/ | The game, with no vars or views. Read lesson.stet and visitor.stet first, and plan.stet for the search. |
| rules/proofs/ | The lemmas for the search, the misunderstandings and the spares |
| rules/english.tests, rules/plain_game.tests, views/handwriting.tests | The tests' own ways to read a phrase, play the game and read chalk. Keep them apart from the code that they check. |
| views/ | The drawings and controls, each with its style sheet. classroom.stet puts a lesson together. |
| app.stet, progress.stet | Which lesson the address names, and what the browser keeps. rules/save.stet reads it back. |
| backup.stet | The copy of the save that outlasts a crash |
| hopping.stet, speech.stet, remarks.stet, sound.stet | How the visitor moves, talks and sounds |

The page uses Stet's look, icons, dialogs, toasts and tooltips, and its tabs for the two lists. The
lessons aren't tabs, since each has an address, and so is a link. A phone's list isn't a sheet or a
popover, since it has to stay open while words are scrolled and picked.
