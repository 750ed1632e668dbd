// The screen on which one secret is taught.
import widgets/toasts
import ../rules/court { Court }
import ../rules/lesson { Lesson }
import ../rules/misunderstandings { misunderstandings_of, ruled_out_by_each }
import ../rules/rule { Rule }
import ../rules/syllabus { Topic }
import ../rules/words { Word }
import ./notebook { Notebook }
import ./report { Report }
import ./scene { Scene }
import ./squares { Squares }
import ./word_box { WordBox }

// `children` is the way on, which is shown once the lesson has succeeded.
pub view Classroom(topic: Topic, heading: Str, children: view()) {
  var court = Court()
  live lesson = Lesson(topic.secret, @court.words)
  live misunderstandings = misunderstandings_of(topic.secret)
  live left = @misunderstandings.filter(it => it.survives(@court.words))

  // The misunderstanding that was picked from the notebook is dropped once it's been ruled out.
  var picked: Rule? = none
  live studied = @left.first_where(it => @picked == it.rule)?.rule

  fn choose(word: Word) {
    if @court.words.has(word) {
      @court.rub_out(word)
    } else if @court.is_full() {
      toasts.show("Every square is full. Rub a word out to make room.")
    } else {
      @court.chalk(word)
    }
  }

  <main>
    <Scene lesson={@lesson} misunderstandings={@misunderstandings}/>
    <div class="pavement">
      <Secret topic={topic} heading={heading}/>
      <Squares
        examples={@lesson.examples}
        tallies={ruled_out_by_each(@misunderstandings, @court.words)}
        on.rub_out={@court.rub_out(value)}
        on.clear={@court = Court()}
      />
      <WordBox lesson={@lesson} studied={@studied} on.choose={choose(value)}/>
      <aside>
        if @lesson.is_learned() {
          <Report topic={topic} lesson={@lesson}>children()</Report>
        } else {
          <Notebook
            left={@left}
            total={@misunderstandings.size}
            studied={@studied}
            on.study={@picked = if @picked == value { none } else { value }}
          />
        }
      </aside>
    </div>
  </main>
}

view Secret(topic: Topic, heading: Str) {
  <section class="secret">
    <h2>{heading}</h2>
    <p class="rule">
      "Your secret: a word is allowed " <strong>{topic.secret.phrase()}</strong> "."
    </p>
    <p class="goal">
      "You can't tell him, so pick words to chalk as examples. It can be done with {topic.fewest}."
    </p>
  </section>
}
