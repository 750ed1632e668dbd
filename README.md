# Teaching the Visitor Hopscotch

This is a puzzle about teaching by example, which is played in a web page. You know a secret
spelling rule, and a polite visitor from another planet doesn't. After each word that you chalk in a
hopscotch square, he takes up the simplest rule that fits, and hops through five test words, usually
into a puddle. Each star in the sky is a misunderstanding that he still has up his sleeve. Put them
all out, with as few words as you can, and it dawns on him.

There are twelve lessons. You can also make up a secret with the pencil, and send its address to a
friend.

## Running it

You need Stet, and Node 22.15 or later. Stet's pages are experimental, and this one has only been
tried in Chromium.

    stet run --watch     # serves the page at http://127.0.0.1:8080
    stet test --scripts  # runs the tests, some of which need Chromium
    stet prove           # proves the claims
    stet release         # writes the site to site/dist

## Teaching one lesson

Serve the page, and open <http://127.0.0.1:8080/?lesson=5>. Your secret is that a word is allowed if
it has at most four letters and it starts with a vowel. He has 69 misunderstandings, and the page
says that it can be done with 3 words.

1. Pick **OBOE**, which is allowed. That leaves 27 misunderstandings, but he isn't shaken: "It's
   just as I thought: A word is allowed no matter what."
2. Pick **ENGINE**, which is too long. That leaves 8, and he says "Ah, silly me. Of course: A word
   is allowed if it has at most four letters."
3. Pick **TOAD**, which starts with a consonant. He says "Oh! Now it dawns on me: A word is allowed
   if it has at most four letters and it starts with a vowel."

You've earned three hats for using the fewest words, and a rosette for doing it without help.

## The rules

### The squares and the score

Picking a word chalks it in the next of twelve squares, labeled as the secret labels it. Picking it
again rubs it out, and the others close up in their order. A yellow dot means that he has that word
wrong.

A lesson succeeds when his guess and the secret agree on all 60 words, however they're phrased. It
earns three hats with the fewest words possible, two with up to two more, and otherwise one. The
best score is the fewest words with which it has succeeded.

A wash empties the squares. The same button then reads "Put them back", and restores the words in
their order, with his guess and the best score as they were. Only the tab that washed makes this
offer. It ends when a word is chalked in that lesson, in any tab, or when the player leaves the
lesson or reloads.

### How he guesses

A *rule* allows everything, or nothing, or asks for one or two of 26 features or their opposites,
joined by "and" or "or". Four of the features are about what words mean, but a secret is only ever
about spelling.

He takes the *simplest* rule that fits the squares. That's the one with the least fuss, as "How to
play" adds it up. Among equals he takes the first in a fixed order. "Everything" comes before
"nothing", and the rest go by their first part, then alone before "and" before "or", then by their
second part. Parts go as the table in features.stet does, with all the opposites last.

### What he says

- After a word is chalked, he remarks on it, and says whether it changed his mind.
- After a rub-out, he says "No more SOFA? I shall forget that I saw it.", and then "Then I must
  think again:" if his guess changed, or "No matter. I still think:" if it didn't.
- After "Rub out spares", he says "Tidying up? I shall forget whatever has gone.", and goes on as
  after any rub-out.
- When he finds words without having seen the move, as on opening a lesson or after "Put them back",
  he remarks on the last, and says "Where was I? Ah, yes:".
- Whenever the squares are empty, he says good evening instead.

### The lists

A lesson opens on "Next up his sleeve", which lists the four misunderstandings that follow his
guess. "Hardest to rule out" lists the four that the fewest words rule out, of all that are left,
his guess included. Ties go in the order that he thinks of them.

Pick some, and blue marks go on the words that rule out all of them. A pick counts only while it's
in the list that's chosen, even if that's folded away, and counts again if it comes back.

### The telescope

The telescope belongs to one tab, and is off whenever a lesson is opened. While it's on:

- A word that isn't chalked shows how many stars chalking it would put out, as "−119", or nothing if
  none. It does so even when the squares are full.
- A chalked word shows how many would come back if it alone were rubbed out, as "+293", or "spare"
  if none. Its square shows that in place of its tally.
- There's a button, "Rub out spares", which is disabled when no word is spare.

A press of that button takes as many of the words that showed "spare" as can go together without
bringing back a star. So it never changes his guess or undoes a success, and it leaves no word
spare. Between equal choices, it takes the one that rubs out the last square on which they differ.
It's one move, which is saved and scored as a rub-out is, and can't be put back. The telescope stays
on, and takes the keyboard's focus.

### Help and the rosette

A secret's squares become *helped* when the player asks for a hint, turns the telescope on, or moves
while it's on. That lasts, through reloads and in every tab, until a move takes the last word from
the squares with that tab's telescope off. Words that were helped when washed are helped when put
back. A hint shows only while the squares are helped, so an old one can't be had again for nothing.

Help costs no hats, and lists and picks aren't help. None of them changes the squares, his guess,
what he says, the best score or the offer to put words back.

The rosette is earned the moment that chalking or rubbing out leaves a shortest lesson in unhelped
squares. Putting words back doesn't earn it. It's the secret's for good, and shows on the lesson's
link and in every later report, which adds "won earlier" if these squares wouldn't earn it.

The page can't know what a player remembers. Someone who takes hints, washes, and chalks the same
words again earns the rosette. So does someone who reads them off a telescope in another tab.

### What's saved

The browser keeps each secret's squares, best score and rosette, and whether it's helped. A made-up
secret is found again by its address. One that's worded like a lesson is that lesson's secret, and
shares all that's kept. A save from any earlier version loads whole, with no notice, and one from
before there were rosettes starts unhelped, with none.

**Tabs share the save,** though if two move within a few milliseconds, one move may be lost. A tab
that has missed another's move learns of it at its own next move or help, both of which are saved.
However a tab learns that another has changed its squares, he hasn't seen the move, and says "Where
was I?". If the tab was rubbing out spares, a word that it hadn't shown as spare stays for the next
press.

**A crash of the browser** loses nothing that the page has shown for five seconds. What the crash
took comes back a moment after the page opens, in place of any move that was made in that moment.
But if it took over two seconds to come back, a new backup could replace it.

**Damage** costs as little as it can. A saved lesson or made-up secret is damaged if it can't be
read, is there twice, or has a name that no version of the page has written. It's also damaged
unless its squares hold at most twelve different words from the vocabulary.

- Only what's kept for the damaged secret goes, and a stray name beside whole lessons costs nothing.
  Either way, the player is told on each visit, until a move or some help writes the save again.
- If a save can't be split into lessons at all, the player is told, and starts afresh.
- A page that's open when the damage is done goes on with what it had, and its next move saves it.
- A believable save is taken on trust, as when someone edits a best score or a rosette, or one
  secret's name turns into another's.

A link's secret is used only if it's about spelling, and allows some words and forbids others.
Otherwise the player is told, and gets a lesson.

### The screen

- The words stay put, at any width from 320 px up. No move shifts them, and nor does switching the
  telescope or the list, or "Helped" or a rosette appearing.
- On a phone, which is 760 px wide or less, the count, Hint and the telescope stay at the foot of
  the window, with "Rub out spares" just above the telescope. "List" opens the list above them. At
  340 by 640, each lesson opens with a row of words in view.
- A tooltip never takes a click, and goes as soon as the pointer reaches another control.
- With a high-contrast theme, the page takes the theme's colors, but the street keeps its own sky, a
  dot is round and yellow, and a mark is a blue diamond. The dots, marks, words, figures, stars,
  squares, picks and hats all stand out by at least 3 to 1.

## What is proved

These hold for every secret and every choice of words.

- Every example is labeled truthfully.
- The visitor always has a guess. It fits every example, and is the simplest that does, with ties
  going by the fixed order. The same examples give the same guess, whatever the secret is.
- A lesson succeeds exactly when he and the secret agree on every word, which is exactly when no
  misunderstanding is left.
- "It can be done with 4" is the true minimum, for made-up secrets too, and the hats go by it.
- A hint to chalk a word keeps a shortest lesson within reach, and a hint to rub one out names the
  first word that put it out of reach. There's a hint unless the squares hold a shortest lesson.
- On the test words he lands just where his guess says to, and he gets them all right only if the
  lesson has succeeded.
- Chalking, rubbing out and washing do just what they say. The squares never hold more than twelve
  words, or one word twice.
- Putting back undoes a wash, even with help in between, and never replaces a word in the squares.
- A move changes the best score only if the lesson then succeeds, and never makes it worse. Neither
  a move nor help changes what's kept under another secret's name.
- He's never wrong about whether a move changed his guess.
- Chalking or rubbing out a word changes the count of misunderstandings by exactly the number that
  the telescope finds for it.
- "Rub out spares" takes just the words that its rule says, ties included, and keeps the others'
  order. It brings back no star and undoes no success. In a tab that's up to date, it leaves no word
  spare.
- "Hardest to rule out" lists four of the misunderstandings that are left, or as many as there are.
  The hardest is first, and none that's left out is harder.
- A word gets a blue mark exactly when there are picks and it rules out every one of them.
- Squares become helped, and stop being so, exactly as the rules say. Help changes nothing else
  that's kept.
- A rosette is earned exactly as the rules say, and no move or help takes one away.

The proofs are about site/src/rules, hopping.stet and speech.stet. They take as given which words a
rule allows, and how much fuss it is. They don't cover what the page tells those files, such as what
was saved, what a tab showed or whether its telescope is on. Nor do they cover what the page draws
or saves from their answers. The minimum is proved of `Topic.new`, the only way to make a Topic, so
any other way that's added needs the same claims.

## What is only tested

- **The phrases.** A separate reader of the English is compared with all 5,462 rules on all 60
  words. Which words are food, animals, small or noisy is only spot-checked.
- **Fuss and the count of misunderstandings.** A plain version of the game, which works from the
  phrases, has to give the same guesses and counts. It also finds the minimum of all twelve lessons
  and four made-up secrets, by trying every choice.
- **The search.** A test shows that it ends, within twelve squares, for every secret that can be
  made up.
- **What the page shows.** Every lesson is played beside the plain version, with hints and at
  random, to check the labels, guess, dots, marks, test hops and minimum. The telescope's figures
  and "Rub out spares" are checked against it too, and so is the guess after a press.
- **The details of the hardest four.** The plain version checks that none is listed twice, the
  number of words beside each, and the order of ties.
- **Two tabs.** Games in two tabs, including one that misses the other's moves, check what he says,
  when words can be put back, what counts as help, and that help leaves the game as it was.
- **Saving.** Fourteen kinds of damage are tried, and each name in a save is misspelled at each
  letter. What each earlier version wrote is loaded for all 3,776 secrets.
- **Crashes.** test/crash.mjs kills Chromium after a win, and a crash is acted out after each step
  of some games. No test cuts the power.
- **The layout.** Tests try moves at fifteen widths, the telescope and lists at five, and the
  keyboard's focus at six sizes of window. They also check the phone's bar, the captions and the
  bubble's tail. A phone's first row of words has 10 px to spare in DejaVu Sans, so a wider font
  could use that up. test/tooltips.mjs tries each tooltip at four widths.
- **Colors.** test/dots.mjs and test/contrast.mjs look at pictures of the page, with no theme and
  with Chromium's dark and light high-contrast ones. The only hues that they see are those of the
  dots and marks, so the test for green and pink reads the style sheets.
- **The chalk.** Tests read its letters, ticks and crosses back from their strokes, against shapes
  that were checked by eye.
- **The rest.** Tests read back the five test words, the tallies, the stars, the links, where the
  focus goes, what a screen reader is told, and the lesson above.

Saves and links are also checked at run time, whenever they're read. No test listens to the sounds
or watches the animations.

## Where things are

| In site/src | What it has |
|-|-|
| rules/ | The game, with no vars or views. Read lesson.stet and visitor.stet first, slate.stet for what a move does, and plan.stet for the search. |
| rules/proofs/ | The lemmas for the search, the misunderstandings and the spares |
| views/ | The drawings and controls, with their style sheets. classroom.stet puts a lesson together. |
| app.stet | Which lesson the address names |
| progress.stet, rules/save.stet, backup.stet | What the browser keeps, how it's read back, and the copy that outlasts a crash |
| hopping.stet, speech.stet, remarks.stet, sound.stet | How the visitor moves, talks and sounds |
| helpers.tests, rules/fixtures.tests | What the tests share. A file's tests are beside it, and tests of the whole page are named for their subject, such as damage.tests. |
| rules/english.tests, rules/plain_game.tests, views/handwriting.tests | The tests' own ways to read a phrase, play the game and read chalk. Keep them apart from the code that they check. |

The page uses Stet's look, icons, dialogs, toasts and tooltips, and its tabs for the two lists. The
lessons aren't tabs, since each has an address, and so is a link. A phone's list isn't a sheet or a
popover, since it has to stay open while words are scrolled and picked.
