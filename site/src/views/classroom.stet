// The screen on which one secret is taught.
import widgets/toasts
import ../rules/court { Court }
import ../rules/lesson { Lesson }
import ../rules/misunderstandings { misunderstandings_of, ruled_out_by_each }
import ../rules/rule { Rule }
import ../rules/words { Word }
import ./notebook { Notebook }
import ./scene { Scene }
import ./squares { Squares }
import ./word_box { WordBox }

pub view Classroom(secret: Rule) {
  var court = Court()
  live lesson = Lesson(secret, @court.words)
  live misunderstandings = misunderstandings_of(secret)
  live left = @misunderstandings.filter(it => it.survives(@court.words))

  // The misunderstanding that was picked from the notebook is dropped once it's been ruled out.
  var picked: Rule? = none
  live studied = @left.first_where(it => @picked == it.rule)?.rule

  fn choose(word: Word) {
    if @court.words.has(word) {
      @court.rub_out(word)
    } else if @court.is_full() {
      toasts.show("Every square is full. Rub a word out to make room.")
    } else {
      @court.chalk(word)
    }
  }

  <main>
    <Scene lesson={@lesson} misunderstandings={@misunderstandings}/>
    <div class="pavement">
      <section class="secret">
        <h2>"The secret rule"</h2>
        <p>"A word is allowed " <strong>{secret.phrase()}</strong> "."</p>
      </section>
      <Squares
        examples={@lesson.examples}
        tallies={ruled_out_by_each(@misunderstandings, @court.words)}
        on.rub_out={@court.rub_out(value)}
        on.clear={@court = Court()}
      />
      <WordBox lesson={@lesson} studied={@studied} on.choose={choose(value)}/>
      <aside>
        if not @lesson.is_learned() {
          <Notebook
            left={@left}
            total={@misunderstandings.size}
            studied={@studied}
            on.study={@picked = if @picked == value { none } else { value }}
          />
        }
      </aside>
    </div>
  </main>
}
