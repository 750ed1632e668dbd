// The buttons for a hint, the telescope and the spares, the hint itself, and whether there was
// help. On a phone they're a bar, which also has the count and a button that unfolds the list.
import icons { Icon }
import ../progress
import ../rules/misunderstandings { Misunderstanding }
import ../rules/plan
import ../rules/topic { Topic }
import ../rules/words { Word }
import ./telescope { SparesButton, TelescopeButton, telescope_state }

pub helper hint_state(topic: Topic, all: List<Misunderstanding>) {
  live slate = progress.slate_of(topic.secret)

  // A hint is for the squares as they were when it was asked for. If they come back unhelped, it
  // has to be asked for again.
  var asked_about: List<Word>? = none

  pub live hint = if @slate.is_helped and @asked_about == @slate.court.words {
    plan.hint(all, @slate.court.words, topic.fewest)
  } else {
    none
  }

  pub live advice = match @hint {
    some(:chalk(word)) => "Try chalking {word.name.upper_ascii()}."
    some(:rub_out(word)) => "To do it with {topic.fewest}, rub out {word.name.upper_ascii()}."
    none => ""
  }

  pub fn ask() {
    progress.help(topic.secret)
    @asked_about = @slate.court.words
  }
}

// `children` comes first in the bar.
pub view Aids(
  hints: hint_state,
  can_hint: Bool,
  telescope: telescope_state,
  is_helped: Bool,
  on.rub_out_spares,
  children: view(),
) {
  <div class="aids">
    children()
    if can_hint {
      <button class="small ask" on.click={hints.ask()}><Icon name={icons.lightbulb}/>"Hint"</button>
    }
    <TelescopeButton class="small telescope" telescope={telescope}/>
    <p class="helped" role="status">
      if is_helped {
        <span data-tip="These squares can't earn a rosette. Empty them with the telescope off to start afresh.">
          "Helped"
        </span>
      }
    </p>
    if telescope.sightings is some(sightings) {
      <SparesButton class="small spares" sightings={sightings} on.press={on.rub_out_spares()}/>
    }
    <p class="hint" role="status">{hints.advice}</p>
  </div>
}

// Only a phone shows these, since it folds the notebook away.
pub view PhoneExtras(left_count: Int, edit is_list_open: Bool) {
  <p class="count">
    <strong>{left_count.with_commas()}</strong>
    <span aria-hidden="true">" ★"</span>
    <span class="sr-only">" {if left_count == 1 { "star" } else { "stars" }}"</span>
    " left"
  </p>
  if left_count > 0 {
    <button
      class="small unfold"
      aria-expanded={@is_list_open}
      on.click={@is_list_open = not @is_list_open}
    >
      <Icon name={if @is_list_open { icons.chevron_down } else { icons.list }}/>"List"
    </button>
  }
}
