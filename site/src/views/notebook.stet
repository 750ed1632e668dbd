// The misunderstandings that are left, with a few of them spelled out.
import widgets/tabs
import ../rules/lists { Listing }
import ../rules/misunderstandings { Misunderstanding }
import ../rules/rule { Rule }

pub view Notebook(
  left_count: Int,
  total: Int,
  edit listing: Listing,
  listed: [Misunderstanding],
  edit picked: Set<Rule>,
  has_marks: Bool,
) {
  // His guess isn't up his sleeve, but it may be among the hardest.
  live unlisted = left_count - listed.size - if @listing == :next { 1 } else { 0 }
  live is_hopeless = not has_marks and listed.any(it => @picked.has(it.rule))

  fn toggle(rule: Rule) {
    if not @picked.swap_remove(rule) { @picked.add(rule) }
  }

  <section class="notebook" aria-label="Misunderstandings">
    <h2>
      <strong>{left_count.with_commas()}</strong>
      " of {total.with_noun("misunderstanding", "misunderstandings")} left"
    </h2>
    <p class="note">"Each is a star. Put them all out, and it will dawn on him."</p>
    <tabs.Tabs
      id="lists"
      aria-label="Lists"
      items={Listing.all}
      selected={@listing}
      on.select={@listing = value}
    >
      view label(choice) { {choice.title} }
    </tabs.Tabs>
    <tabs.Panel id="lists">
      if listed.is_empty() {
        <h3>"His guess is the last one. Any word with a yellow dot will do it."</h3>
      } else {
        <h3 class="lead">"A word is allowed…"</h3>
        <ul>
          for it in listed key it.rule {
            <li>
              <button class="plain" aria-pressed={@picked.has(it.rule)} on.click={toggle(it.rule)}>
                <span>
                  <span class="phrase">{it.rule.phrase()}</span>
                  if @listing == :hardest {
                    " " <small>"({it.mistakes.size().with_noun("word", "words")})"</small>
                  }
                </span>
              </button>
            </li>
          }
        </ul>
        <p class="note more">
          if @unlisted > 0 { "…and {@unlisted.with_commas()} more. " }
          if not @is_hopeless { "Pick some to mark the words that rule them all out." }
          <strong role="status">
            if @is_hopeless { "No one word rules out all of these." }
          </strong>
        </p>
      }
    </tabs.Panel>
  </section>
}
