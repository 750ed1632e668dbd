// The misunderstandings that are left, with a few of them spelled out.
import widgets/tabs
import ../rules/lists { Listing, marked_for }
import ../rules/misunderstandings { Misunderstanding }
import ../rules/rule { Rule }
import ../rules/stars { Stars }

// Which list is chosen, what's picked from it, and which words that marks.
pub helper list_state(all: List<Misunderstanding>, stars: Stars) {
  pub var listing = Listing.next
  pub var picked = Set<Rule>()
  pub live listed = @listing.from(stars.lit.map(place => all[place]))

  // A pick counts only while the notebook lists it, since nothing else explains or clears its
  // marks.
  pub live listed_picks = @listed.filter(it => @picked.has(it.rule))
  pub live marked = marked_for(@listed_picks)

  pub fn choose(choice: Listing) { @listing = choice }

  pub fn toggle(rule: Rule) {
    if not @picked.swap_remove(rule) { @picked.add(rule) }
  }
}

pub view Notebook(stars: Stars, lists: list_state) {
  // His guess isn't up his sleeve, but it may be among the hardest.
  live unlisted = stars.lit.size - lists.listed.size - if lists.listing == :next { 1 } else { 0 }
  live is_hopeless = lists.marked.is_empty() and not lists.listed_picks.is_empty()

  <section class="notebook" aria-label="Misunderstandings">
    <h2>
      <strong>{stars.lit.size.with_commas()}</strong>
      " of {stars.total.with_noun("misunderstanding", "misunderstandings")} left"
    </h2>
    <p class="note">"Each is a star. Put them all out, and it will dawn on him."</p>
    <tabs.Tabs
      id="lists"
      aria-label="Lists"
      items={Listing.all}
      selected={lists.listing}
      on.select={lists.choose(value)}
    >
      view label(choice) { {choice.title} }
    </tabs.Tabs>
    <tabs.Panel id="lists">
      if lists.listed.is_empty() {
        <h3>"His guess is the last one. Any word with a yellow dot will do it."</h3>
      } else {
        <h3 class="lead">"A word is allowed…"</h3>
        <ul>
          for it in lists.listed key it.rule {
            <li>
              <button
                class="plain"
                aria-pressed={lists.picked.has(it.rule)}
                on.click={lists.toggle(it.rule)}
              >
                <span>
                  <span class="phrase">{it.rule.phrase()}</span>
                  if lists.listing == :hardest {
                    " " <small>"({it.mistakes.size().with_noun("word", "words")})"</small>
                  }
                </span>
              </button>
            </li>
          }
        </ul>
        <p class="note more">
          if @unlisted > 0 { "…and {@unlisted.with_commas()} more. " }
          if not @is_hopeless { "Pick some to mark the words that rule them all out." }
          <strong role="status">
            if @is_hopeless { "No one word rules out all of these." }
          </strong>
        </p>
      }
    </tabs.Panel>
  </section>
}
