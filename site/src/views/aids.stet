// The buttons for a hint and for the telescope, the hint itself, and whether either was used.
import icons { Icon }
import ../rules/plan { Hint }

pub view Aids(
  hint: Hint?,
  can_hint: Bool,
  fewest: Int,
  is_telescope_on: Bool,
  is_helped: Bool,
  on.ask,
  on.switch_telescope,
) {
  <div class="aids">
    if can_hint {
      <button class="small" on.click={on.ask()}><Icon name={icons.lightbulb}/>"Hint"</button>
    }
    <button class="small" aria-pressed={is_telescope_on} on.click={on.switch_telescope()}>
      <Icon name={icons.telescope}/>"Telescope"
    </button>
    <p class="helped" role="status">
      if is_helped {
        <span data-tip="These squares can't earn a rosette. Empty them with the telescope off to start afresh.">
          "Helped"
        </span>
      }
    </p>
    <p class="hint" role="status">
      match hint {
        some(:chalk(word)) => "Try chalking {word.name.upper_ascii()}."
        some(:rub_out(word)) => "To do it with {fewest}, rub out {word.name.upper_ascii()}."
        none => ""
      }
    </p>
  </div>
}
