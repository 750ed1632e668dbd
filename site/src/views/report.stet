// The report on a lesson that has succeeded.
import ../rules/lesson { Lesson }
import ../rules/topic { Topic, most_hats }
import ../rules/words { Word }
import ./chalk { Chalk }

// `children` is the way on to another lesson.
pub view Report(topic: Topic, lesson: Lesson, children: view()) {
  live used = lesson.examples.size

  <section class="report" aria-label="Report">
    <h2><Chalk text="lesson learned"/></h2>
    <Hats count={topic.hats_for(@used)}/>
    <p class="score">
      <strong>"Taught with {@used.with_noun("word", "words")}. "</strong>
      if @used == topic.fewest {
        "It can't be done with fewer."
      } else {
        "It can be done with {topic.fewest}. Rub some out and try again?"
      }
    </p>
    <p class="agreement">
      if lesson.guess == lesson.secret {
        "His rule is yours, word for word."
      } else {
        "He puts it his own way, but you two agree on all {Word.all.size} words."
      }
    </p>
    children()
  </section>
}

pub view Hats(count: Int) {
  <svg
    class="hats"
    viewBox="0 0 {most_hats * 40} 26"
    role="img"
    aria-label="{count} of {most_hats} hats"
  >
    for at in 0..most_hats {
      <g transform="translate({at * 40 + 20} 20)">
        <path
          class.earned={at < count}
          style.animation-delay="{at * 220}ms"
          d="M-12 -3C-14 -23 14 -23 12 -3Q16 -3 18 -6C19 6 -19 6 -18 -6Q-16 -3 -12 -3Z"
        />
      </g>
    }
  </svg>
}
