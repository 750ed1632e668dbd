// The screen on which one secret is taught.
import widgets/toasts
import ../rules/court { Court }
import ../rules/lesson { Lesson }
import ../rules/rule { Rule }
import ../rules/words { Word }
import ./scene { Scene }
import ./squares { Squares }
import ./word_box { WordBox }

pub view Classroom(secret: Rule) {
  var court = Court()
  live lesson = Lesson(secret, @court.words)

  fn choose(word: Word) {
    if @court.words.has(word) {
      @court.rub_out(word)
    } else if @court.is_full() {
      toasts.show("Every square is full. Rub a word out to make room.")
    } else {
      @court.chalk(word)
    }
  }

  <main>
    <Scene lesson={@lesson}/>
    <div class="pavement">
      <section class="secret">
        <h2>"The secret rule"</h2>
        <p>"A word is allowed " <strong>{secret.phrase()}</strong> "."</p>
      </section>
      <Squares
        examples={@lesson.examples}
        on.rub_out={@court.rub_out(value)}
        on.clear={@court = Court()}
      />
      <WordBox lesson={@lesson} on.choose={choose(value)}/>
    </div>
  </main>
}
