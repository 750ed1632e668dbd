// The street, where the visitor says what he thinks and then tries it out.
import ../hopping { Hop, at_the_start, hops_through }
import ../rules/lesson { Lesson }
import ../rules/stars { Stars }
import ../rules/trial { Step, trial_of }
import ../rules/turn { Turn }
import ../sound
import ../speech
import ./figure { Mood }
import ./lane { Lane, share_of_lane }
import ./sky { Backdrop, Starfield, daylight }

const time_to_think = 900ms
const time_to_balance = 120ms
const time_to_recover = 550ms

pub view Scene(lesson: Lesson, turn: Turn?, stars: Stars) {
  var hop = at_the_start
  var reached = 0
  var mood = Mood.pondering
  live steps = trial_of(lesson)

  // The player needn't wait for him. If the examples change, he starts again at once.
  task try_the_guess {
    restart on lesson.examples

    (@hop, @reached, @mood) = (at_the_start, 0, :pondering)
    await sleep(time_to_think)
    for next in hops_through(@steps) { await make(next) }
    @mood = if lesson.is_learned() { :delighted } else { :sheepish }
    if lesson.is_learned() { sound.fanfare() }
  }

  fn make(next: Hop) {
    (@hop, @mood) = (next, :confident)
    await sleep(next.time())
    @reached = next.to
    if @steps.get(next.to - 1) is some(step) and not step.is_allowed {
      @mood = :startled
      sound.splash()
      await sleep(time_to_recover)
    } else {
      sound.landing(next.to)
      await sleep(time_to_balance)
    }
  }

  <section class="scene" aria-label="The visitor">
    <Backdrop daylight={daylight(stars.lit.size, stars.total)}/>
    <div class="stage">
      <div class="street">
        <Starfield stars={stars} word_count={lesson.examples.size}/>
        <Lane steps={@steps} hop={@hop} reached={@reached} mood={@mood}/>
      </div>
      <div
        class="tail"
        class.arriving={@hop == at_the_start}
        style.--along={share_of_lane(@hop.to)}
        style.--time="{@hop.time().ms()}ms"
      ></div>
      <Bubble lesson={lesson} turn={turn} steps={@steps} has_finished={@reached > @steps.size}/>
    </div>
  </section>
}

view Bubble(lesson: Lesson, turn: Turn?, steps: [Step], has_finished: Bool) {
  <div class="bubble">
    <div role="status">
      <p class="greeting">{speech.greeting(lesson, turn)}</p>
      <p class="lead-in">{speech.lead_in(lesson, turn)}</p>
      <p class="guess" key={lesson.guess}>
        "A word is allowed " <strong>{lesson.guess.phrase()}</strong> "."
      </p>
    </div>
    <p class="apology">
      if has_finished { {speech.apology(steps)} } else { "Allow me to try…" }
    </p>
  </div>
}
