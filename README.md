# Teaching the Visitor Hopscotch

You know a secret spelling rule. A polite visitor from another planet doesn't, and you may only
teach him by example. After each word that you chalk, he takes up the simplest rule that fits ("a
word is allowed if I could eat it") and hops through five test words, usually into a puddle. Each
star in the sky is a misunderstanding that he still has up his sleeve. Put them all out, with as few
words as you can, and it dawns on him.

- **Pick a word** to chalk it in one of the twelve squares, and pick it again to rub it out. A
  yellow dot means that he has that word wrong.
- **Look ahead** in the list of what he'll try next. Picking one marks the words that rule it out.
- **Earn three hats** in each of twelve lessons by using the fewest words possible. Hints are free.
- **Make up a secret** with the pencil, and send its address to a friend.

Your squares and best scores are kept in the browser. The page is written in Stet, whose pages are
experimental, and it has only been tried in Chromium. It needs Node 22.15 or later to build.

    stet run --watch    # serves it at http://127.0.0.1:8080
    stet test           # runs the tests, a few of which need Chromium
    stet prove          # proves the claims
    stet release        # writes the site to site/dist

## The rules that it keeps

A *rule* allows everything, or nothing, or asks for one or two of 26 features or their opposites,
joined by "and" or "or". The *simplest* has the least fuss, which the page's help adds up for you.
Among equals he always takes the first in a fixed order. He also notices four things about what
words mean, but a secret is only ever about spelling.

**Proved,** for every secret and every choice of examples:

- Each example is labeled as the secret labels it.
- The visitor's guess fits every example, and no rule that fits them is simpler.
- He can't see the secret: the same examples give the same guess, whatever the secret is.
- A lesson succeeds exactly when the guess and the secret agree on all 60 words, however they're
  phrased.
- On the test words he lands where his guess says to, and he gets them all right only if the lesson
  has succeeded.
- The squares never hold more than twelve words, or one word twice.
- A move changes the best score only if the lesson then succeeds, and never makes it worse.

**Only tested:**

- That each feature means what its phrase says, and that "and", "or" and fuss are worked out as
  described. The proofs take these as given.
- That "It can be done with 4" is the true minimum, and that the hints lead there. The search is
  compared with one that tries every choice.
- That every secret can be taught in twelve squares. The test tries each one that can be made up.
- The count of misunderstandings, the hats, saving, links, and all that the page draws and says.

No test listens to the sounds or watches the animations.

## Where things are

| In site/src | What it has |
|-|-|
| rules/ | The game, with no vars or views. Read lesson.stet and visitor.stet first, and plan.stet for the search. |
| views/ | The drawings and controls, each with its style sheet. classroom.stet puts a lesson together. |
| app.stet, progress.stet | Which lesson the address names, and what the browser keeps |
| hopping.stet, speech.stet, remarks.stet, sound.stet | How the visitor moves, talks and sounds |

The page uses Stet's look, icons, dialogs, toasts and tooltips. It leaves out widgets/tabs, since
each lesson has an address, and so is a link.
