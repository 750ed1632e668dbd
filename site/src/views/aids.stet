// The buttons for a hint, the telescope and the spares, the hint itself, and whether there was
// help. On a phone they're a bar, which also has the count and a button that unfolds the list.
import icons { Icon }
import ../rules/plan { Hint }
import ./telescope { SparesButton, TelescopeButton, telescope_state }

pub view Aids(
  left_count: Int,
  edit is_list_open: Bool,
  hint: Hint?,
  can_hint: Bool,
  fewest: Int,
  telescope: telescope_state,
  is_helped: Bool,
  on.ask,
  on.rub_out_spares,
) {
  <div class="aids">
    <p class="count">
      <strong>{left_count.with_commas()}</strong>
      <span aria-hidden="true">" ★"</span>
      <span class="sr-only">" {if left_count == 1 { "star" } else { "stars" }}"</span>
      " left"
    </p>
    if left_count > 0 {
      <button
        class="small unfold"
        aria-expanded={@is_list_open}
        on.click={@is_list_open = not @is_list_open}
      >
        <Icon name={if @is_list_open { icons.chevron_down } else { icons.list }}/>"List"
      </button>
    }
    if can_hint {
      <button class="small ask" on.click={on.ask()}><Icon name={icons.lightbulb}/>"Hint"</button>
    }
    <TelescopeButton class="small telescope" telescope={telescope}/>
    <p class="helped" role="status">
      if is_helped {
        <span data-tip="These squares can't earn a rosette. Empty them with the telescope off to start afresh.">
          "Helped"
        </span>
      }
    </p>
    if telescope.sightings is some(sightings) {
      <SparesButton class="small spares" sightings={sightings} on.press={on.rub_out_spares()}/>
    }
    <p class="hint" role="status">
      match hint {
        some(:chalk(word)) => "Try chalking {word.name.upper_ascii()}."
        some(:rub_out(word)) => "To do it with {fewest}, rub out {word.name.upper_ascii()}."
        none => ""
      }
    </p>
  </div>
}
