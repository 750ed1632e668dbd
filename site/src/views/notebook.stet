// The misunderstandings that are left, with the next few spelled out.
import ../rules/misunderstandings { Misunderstanding }
import ../rules/rule { Rule }

const most_listed = 4

// The ones that can be picked. The first that's `left` is his guess, which he has already said.
pub fn listed_from(left: [Misunderstanding]) -> List<Rule> {
  left[min(left.size, 1)..min(left.size, most_listed + 1)].map(it => it.rule)
}

pub view Notebook(left: [Misunderstanding], total: Int, studied: Rule?, on.study: Rule) {
  live unlisted = left.size - 1 - most_listed

  <section class="notebook" aria-label="Misunderstandings">
    <h2>
      <strong>{left.size.with_commas()}</strong>
      " of {total.with_noun("misunderstanding", "misunderstandings")} left"
    </h2>
    <p class="note">"Each is a star. Put them all out, and it will dawn on him."</p>
    if left.size > 1 {
      <h3>"Next up his sleeve: allowed…"</h3>
      <ul>
        for rule in listed_from(left) key rule {
          <li>
            <button class="plain" aria-pressed={studied == rule} on.click={on.study(rule)}>
              {rule.phrase()}
            </button>
          </li>
        }
      </ul>
      <p class="note more">
        if @unlisted > 0 { "…and {@unlisted.with_commas()} more. " }
        "Pick one to mark the words that rule it out."
      </p>
    } else {
      <h3>"His guess is the last one. Any word with a yellow dot will do it."</h3>
    }
  </section>
}
