// The street, where the visitor says what he thinks and then tries it out.
import ../hopping { at_the_start, hops_through }
import ../rules/lesson { Lesson }
import ../rules/misunderstandings { Misunderstanding }
import ../rules/trial { Step, trial_of }
import ../speech
import ./figure { Mood }
import ./lane { Lane }
import ./sky { Backdrop, Stars, daylight }

const time_to_think = 900ms

pub view Scene(lesson: Lesson, misunderstandings: [Misunderstanding]) {
  var hop = at_the_start
  var reached = 0
  var mood = Mood.pondering
  live steps = trial_of(lesson)
  live left = misunderstandings.count(it => it.survives(lesson.words()))

  // The player needn't wait for him. If the examples change, he starts again at once.
  task try_the_guess {
    restart on lesson.examples

    (@hop, @reached, @mood) = (at_the_start, 0, :pondering)
    await sleep(time_to_think)
    for next in hops_through(@steps) {
      (@hop, @mood) = (next, :confident)
      await sleep(next.time())
      @reached = next.to
      is_splash = @steps.get(next.to - 1) is some(step) and not step.is_allowed
      if is_splash { @mood = :startled }
      await sleep(if is_splash { 550ms } else { 120ms })
    }

    @mood = if lesson.is_learned() { :delighted } else { :sheepish }
  }

  <section class="scene" aria-label="The visitor">
    <Backdrop daylight={daylight(@left, misunderstandings.size)}/>
    <div class="stage">
      <div class="street">
        <Stars all={misunderstandings} chalked={lesson.words()}/>
        <Lane steps={@steps} hop={@hop} reached={@reached} mood={@mood}/>
      </div>
      <Bubble lesson={lesson} steps={@steps} has_finished={@reached > @steps.size}/>
    </div>
  </section>
}

view Bubble(lesson: Lesson, steps: [Step], has_finished: Bool) {
  <div class="bubble">
    <div role="status">
      <p class="greeting">{speech.greeting(lesson)}</p>
      <p class="lead-in">{speech.lead_in(lesson)}</p>
      <p class="guess" key={lesson.guess}>
        "A word is allowed " <strong>{lesson.guess.phrase()}</strong> "."
      </p>
    </div>
    <p class="apology">
      if has_finished { {speech.apology(steps)} } else { "Allow me to try…" }
    </p>
  </div>
}
