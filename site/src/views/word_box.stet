// The vocabulary, sorted by the secret into allowed and forbidden words.
import ../rules/lesson { Lesson }
import ../rules/words { Word }
import ./chalk { Chalk, Mark, label }

pub view WordBox(lesson: Lesson, on.choose: Word) {
  <section class="word-box" aria-label="Words to chalk">
    for is_allowed in [true, false] {
      words = Word.all.filter(word => lesson.secret.allows(word) == is_allowed)
      <div class="heap {label(is_allowed)}">
        <h3><Mark is_allowed={is_allowed}/>"{words.size} {label(is_allowed)}"</h3>
        <div class="words">
          for word in words {
            <WordButton lesson={lesson} word={word} on.click={on.choose(word)}/>
          }
        </div>
      </div>
    }
    <p id="mistaken-key" class="key"><span class="dot mistaken"></span>"He has this word wrong"</p>
  </section>
}

view WordButton(lesson: Lesson, word: Word, ...button) {
  live is_mistaken = lesson.is_wrong_about(word)

  <button
    class="plain word"
    class.mistaken={@is_mistaken}
    aria-pressed={lesson.words().has(word)}
    aria-describedby={if @is_mistaken { "mistaken-key" }}
    ...
  >
    <Chalk text={word.name}/>
    if @is_mistaken { <span class="dot mistaken"></span> }
  </button>
}
