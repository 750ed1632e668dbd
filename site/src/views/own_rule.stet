// The dialog in which a player makes up a secret.
import router
import widgets/dialog
import ../rules/rule { Clause, Rule, has }
import ../rules/secrets { is_playable, spelling_clauses }
import ../rules/words { Word }

table Joint | label: Str {
  alone     | "…and that's all"
  both      | "and"
  either    | "or"
}

fn rule_from(first: Clause, joint: Joint, second: Clause) -> Rule {
  match joint {
    :alone => :just(first)
    :both => :both(first, second)
    :either => :either(first, second)
  }
}

pub view OwnRule(on.close) {
  var first = has(:has_o)
  var joint = Joint.both
  var second = has(:vowel_pair)
  live secret = rule_from(@first, @joint, @second)

  fn shuffle() {
    clauses = spelling_clauses()
    loop {
      @first = clauses[Random.below(clauses.size)]
      @second = clauses[Random.below(clauses.size)]
      @joint = if Random.below(2) == 0 { :both } else { :either }
      if @first.feature != @second.feature and is_playable(@secret) { return }
    }
  }

  fn teach() {
    router.push("?secret={@secret.code()}")
    on.close()
  }

  <dialog.Dialog aria-label="Make up a secret" on.close={on.close()}>
    <form on.submit={teach()}>
      <h2>"Make up a secret"</h2>
      <p>"A word is allowed if…"</p>
      <ClausePicker label="First part" clause={edit @first}/>
      <select aria-label="Joining word" value={edit @joint}>
        for choice in Joint.all { <option value={choice.name}>{choice.label}</option> }
      </select>
      if @joint != :alone { <ClausePicker label="Second part" clause={edit @second}/> }
      <p class="preview" role="status">{preview(@secret)}</p>
      <footer>
        <button type="button" class="ghost" on.click={on.close()}>"Cancel"</button>
        <button type="button" on.click={shuffle()}>"Surprise me"</button>
        <button class="primary" disabled={not is_playable(@secret)}>"Teach it"</button>
      </footer>
    </form>
  </dialog.Dialog>
}

view ClausePicker(label: Str, edit clause: Clause) {
  live clauses = spelling_clauses()

  <select
    aria-label={label}
    value={@clauses.find(@clause) else 0}
    on.change={@clause = @clauses[value]}
  >
    for at, choice in @clauses key at { <option value="{at}">{choice.phrase()}</option> }
  </select>
}

const most_previewed = 6

fn preview(secret: Rule) -> Text {
  allowed = Word.all.filter(word => secret.allows(word)).map(word => word.name.upper_ascii())
  if allowed.is_empty() {
    return "That forbids every word, so there's nothing to teach."
  }

  if allowed.size == Word.all.size {
    return "That allows every word, so there's nothing to teach."
  }

  first_few = allowed[..min(allowed.size, most_previewed)].join(", ")
  ending = if allowed.size > most_previewed { "…" } else { "." }
  "That allows {allowed.size} of the {Word.all.size} words: {first_few}{ending}"
}
