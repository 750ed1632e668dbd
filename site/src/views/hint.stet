// The button that asks for a hint, and the hint itself.
import icons { Icon }
import ../rules/plan { Hint }

pub view HintBox(hint: Hint?, fewest: Int, on.ask) {
  <div class="row">
    <button class="small" on.click={on.ask()}><Icon name={icons.lightbulb}/>"Hint"</button>
    <p class="hint" role="status">
      match hint {
        some(:chalk(word)) => "Try chalking {word.name.upper_ascii()}."
        some(:rub_out(word)) => "To do it with {fewest}, rub out {word.name.upper_ascii()}."
        none => ""
      }
    </p>
  </div>
}
