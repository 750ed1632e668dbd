// The screen on which one secret is taught.
import widgets/toasts
import ../progress
import ../rules/lesson { Lesson }
import ../rules/misunderstandings { misunderstandings_of, ruled_out_by_each }
import ../rules/slate { Move }
import ../rules/spares { spares_among }
import ../rules/stars { Stars }
import ../rules/topic { Topic }
import ../rules/turn { Turn }
import ../rules/words { Word }
import ./aids { Aids, PhoneExtras, hint_state }
import ./notebook { Notebook, list_state }
import ./report { Report }
import ./scene { Scene }
import ./squares { Squares }
import ./telescope { telescope_state }
import ./word_box { WordBox }

// `children` is the way on, which is shown once the lesson has succeeded.
pub view Classroom(topic: Topic, number: Int? = none, children: view()) {
  live slate = progress.slate_of(topic.secret)
  live court = @slate.court
  live lesson = Lesson(topic.secret, @court.words)
  live misunderstandings = misunderstandings_of(topic.secret)
  live stars = Stars(@misunderstandings, @court.words)

  var last_turn: Turn? = none
  live turn = if @last_turn is some(last) and last.is_latest_on(@slate) { last } else { none }

  var is_list_open = false

  // These take the misunderstandings as a List, since a helper would copy a slice on every move.
  live lists = list_state(@misunderstandings, @stars)
  live hints = hint_state(topic, @misunderstandings)
  live telescope = telescope_state(topic.secret, @misunderstandings, @court.words)

  // A browser may keep a page that's been left just as it was, for the Back button.
  task forget_on_leaving {
    loop {
      await Window.wait_for(["pagehide"])
      @last_turn = none
      @telescope.switch_off()
      @lists.choose(:next)
    }
  }

  fn play(move: Move) {
    @last_turn = progress.play(topic, move, @telescope.sightings is not none)
  }

  fn rub_out_spares() {
    play(:rub_out_spares(spares_among(@court.words, @misunderstandings)))
  }

  fn choose(word: Word) {
    if @court.words.has(word) {
      play(:rub_out(word))
    } else if @court.is_full() {
      toasts.show("Every square is full. Rub a word out to make room.")
    } else {
      play(:chalk(word))
    }
  }

  <main>
    <Scene lesson={@lesson} turn={@turn} stars={@stars}/>
    <div class="pavement">
      <Secret topic={topic} number={number} best={@slate.best}/>
      <Squares
        examples={@lesson.examples}
        tallies={ruled_out_by_each(@misunderstandings, @court.words)}
        sightings={@telescope.sightings}
        washed={@turn?.washed()}
        on.rub_out={play(:rub_out(value))}
        on.wash={play(:wash)}
        on.put_back={play(:put_back(value))}
      />
      <WordBox
        lesson={@lesson}
        marked={@lists.marked}
        sightings={@telescope.sightings}
        hinted={@hints.hint?.word()}
        on.choose={choose(value)}
      />
      <aside class.learned={@lesson.is_learned()} class.open={@is_list_open}>
        if @lesson.is_learned() {
          <Report topic={topic} lesson={@lesson} slate={@slate}>children()</Report>
        } else {
          <Notebook stars={@stars} lists={@lists}/>
        }
        <Aids
          hints={@hints}
          can_hint={not topic.is_shortest(@lesson)}
          telescope={@telescope}
          is_helped={@slate.is_helped}
          on.rub_out_spares={rub_out_spares()}
        >
          <PhoneExtras left_count={@stars.lit.size} is_list_open={edit @is_list_open}/>
        </Aids>
      </aside>
    </div>
  </main>
}

view Secret(topic: Topic, number: Int?, best: Int?) {
  <section class="secret">
    <h2>
      if number is some(place) { "Lesson {place} · " }
      "{topic.title} "
      <span class="best">
        if best is some(words) {
          <span>"· "</span> "Your best: {words.with_noun("word", "words")}"
        }
      </span>
    </h2>
    <p class="rule">
      "Your secret: a word is allowed " <strong>{topic.secret.phrase()}</strong> "."
    </p>
    <p class="goal">
      "Teach the visitor by example: pick words to chalk. It can be done with {topic.fewest}."
    </p>
  </section>
}
