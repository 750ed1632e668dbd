// How to play, and all that there is to know about how the visitor thinks.
import widgets/dialog
import ../rules/features { Feature }
import ../rules/rule { and_fuss, opposite_fuss, or_fuss }
import ../rules/words { Word }

pub view Help(on.close) {
  <dialog.Dialog class="help" aria-label="How to play" on.close={on.close()}>
    <header>
      <h2>"How to play"</h2>
      <button class="primary" on.click={on.close()}>"Back to the game"</button>
    </header>
    <ol>
      <li>"You know the secret rule. The visitor doesn't, and telling is cheating."</li>
      <li>
        "Pick a word to chalk it in a square, marked allowed or forbidden. Pick it again to rub it out."
      </li>
      <li>
        "He takes up the simplest rule that fits your squares, and tries it on five test words. "
        "He hops on those that he thinks are allowed, and skips the rest."
      </li>
      <li>
        "The lesson is learned when his rule and yours agree on all {Word.all.size} words. "
        "The fewest words possible earn three hats, and up to two more earn two."
      </li>
    </ol>
    <p>
      "A good trick is to chalk two words that are alike in almost every way, "
      "of which one is allowed and the other is forbidden."
    </p>
    <h3>"The lists"</h3>
    <p>
      "Each star is a misunderstanding. “Next up his sleeve” lists those that he'll try next, and "
      "“Hardest to rule out” those that the fewest words rule out. Pick one or several, and blue "
      "marks go on the words that rule out all of them. On a phone, “List” opens them."
    </p>
    <h3>"The telescope"</h3>
    <p>
      "While it's on, “−119” under a word means that chalking it would put out 119 stars. On a "
      "chalked word, “+293” means that rubbing out just that one would bring back 293, and “spare” "
      "that it would bring back none."
    </p>
    <p>
      "With the telescope on, “Rub out spares” clears your squares of spare words in one press. If "
      "words are spare only because of each other, it takes as many as it can with no star coming back."
    </p>
    <h3>"The rosette"</h3>
    <p>
      "Chalk a shortest lesson all by yourself, and that secret's rosette is yours for good. A hint "
      "or the telescope costs no hats, but marks your squares “Helped”, and those can't earn it. "
      "Lists and picks aren't help."
    </p>
    <p>
      "To start afresh, turn the telescope off, and wash or rub out all your words. If there are "
      "none, chalk one and rub it out. Helped words are still helped if you put them back."
    </p>
    <h3>"How he thinks"</h3>
    <p>
      "A rule has one or two of these ideas, and the simplest is the one with the least fuss. "
      "The opposite of an idea adds {opposite_fuss}, an “and” adds {and_fuss}, and an “or” adds {or_fuss}. "
      "Allowing everything, or nothing, is no fuss at all."
    </p>
    <dl>
      for fuss in Set.of(Feature.all.map(feature => feature.fuss)) {
        <dt>"Fuss {fuss}"</dt>
        <dd>{Feature.all.filter(it => it.fuss == fuss).map(it => it.phrase).join(" · ")}</dd>
      }
    </dl>
  </dialog.Dialog>
}
