// The vocabulary, sorted by the secret into allowed and forbidden words.
import ../rules/lesson { Lesson }
import ../rules/telescope { Sighting, Sightings }
import ../rules/words { Word }
import ./chalk { Chalk, TickOrCross, label }

pub view WordBox(
  lesson: Lesson,
  marked: [Word],
  sightings: Sightings?,
  hinted: Word?,
  on.choose: Word,
) {
  <section class="word-box" aria-label="Words to chalk">
    for is_allowed in [true, false] {
      words = Word.all.filter(word => lesson.secret.allows(word) == is_allowed)
      <div class="heap {label(is_allowed)}">
        <h3><TickOrCross is_allowed={is_allowed}/>"{words.size} {label(is_allowed)}"</h3>
        <div class="words">
          for word in words {
            <WordButton
              lesson={lesson}
              word={word}
              is_marked={marked.has(word)}
              sighting={sightings?.get(word)}
              class.hinted={hinted == word}
              on.click={on.choose(word)}
            />
          }
        </div>
      </div>
    }
    <p class="key"><span class="dot mistaken"></span>"He has this word wrong"</p>
  </section>
}

view WordButton(lesson: Lesson, word: Word, is_marked: Bool, sighting: Sighting?, ...button) {
  live is_mistaken = lesson.is_wrong_about(word)
  live about = "{sighting?.description() else ""} {description(@is_mistaken, is_marked)}"

  <button
    class="plain word"
    class.mistaken={@is_mistaken}
    aria-pressed={lesson.words().has(word)}
    aria-description={@about.trim()}
    ...
  >
    <Chalk text={word.name}/>
    if sighting is some(seen) and seen is not :useless {
      <span class="sighting" aria-hidden="true">{seen.figure()}</span>
    }
    if @is_mistaken { <span class="dot mistaken"></span> }
    if is_marked { <span class="dot marked"></span> }
  </button>
}

// What the dot and the mark say, for someone who can't see them.
table description(is_mistaken: Bool, is_marked: Bool) -> Str {
  true  | true  => "He has this word wrong, and it rules out every misunderstanding you picked."
  true  | false => "He has this word wrong."
  false | true  => "It rules out every misunderstanding you picked."
  false | false => ""
}
