// One tab's telescope, and its two buttons. The words and the squares draw what it shows.
import icons { Icon }
import ../progress
import ../rules/misunderstandings { Misunderstanding }
import ../rules/rule { Rule }
import ../rules/telescope { Sightings, sighting_of }
import ../rules/words { Word }

pub helper telescope_state(secret: Rule, all: List<Misunderstanding>, chalked: [Word]) {
  var is_on = false

  // This is none just when the telescope is off.
  pub live sightings: Sightings? = if @is_on {
    Map.of(Word.all, word => (word, sighting_of(word, all, chalked)))
  } else {
    none
  }

  pub fn switch() {
    @is_on = not @is_on
    if @is_on { progress.help(secret) }
  }

  pub fn switch_off() { @is_on = false }
}

pub view TelescopeButton(telescope: telescope_state, ...button) {
  // An Enter that's still held from "Rub out spares" mustn't switch it off.
  <button
    id="telescope"
    aria-pressed={telescope.sightings is not none}
    on.click={telescope.switch()}
    on.keydown.enter={if event.repeat { event.prevent_default() }}
    ...
  >
    <Icon name={icons.telescope}/>"Telescope"
  </button>
}

pub view SparesButton(sightings: Sightings, on.press, ...button) {
  // The press disables this button, which can't then keep the focus.
  fn press() {
    on.press()
    Window.focus("telescope")
  }

  <button disabled={not sightings.any((_, it) => it is :spare)} on.click={press()} ...>
    <Icon name={icons.eraser}/>"Rub out spares"
  </button>
}
