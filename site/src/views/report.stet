// The report on a lesson that has succeeded.
import ../rules/lesson { Lesson }
import ../rules/slate { Slate }
import ../rules/topic { Topic, most_hats }
import ../rules/words { Word }
import ./chalk { Chalk }

// `children` is the way on to another lesson.
pub view Report(topic: Topic, lesson: Lesson, slate: Slate, children: view()) {
  live used = lesson.examples.size

  <section class="report" aria-label="Report">
    <h2><Chalk text="lesson learned"/></h2>
    <Hats count={topic.hats_for(@used)}/>
    if slate.has_rosette {
      <p class="praise">
        <Rosette/>
        <b>"All by yourself!"</b>
        if not slate.is_worth_a_rosette(topic, lesson) { " " <small>"(won earlier)"</small> }
      </p>
    }
    <p class="score">
      <strong>"Taught with {@used.with_noun("word", "words")}. "</strong>
      if topic.is_shortest(lesson) {
        "It can't be done with fewer."
      } else {
        "It can be done with {topic.fewest}. Rub some out and try again?"
      }
    </p>
    <p class="agreement">
      if lesson.guess == lesson.secret {
        "His rule is yours, word for word."
      } else {
        "He puts it his own way, but you two agree on all {Word.all.size} words."
      }
    </p>
    children()
  </section>
}

pub view Hats(count: Int) {
  <svg
    class="hats"
    viewBox="0 0 {most_hats * 40} 26"
    role="img"
    aria-label="{count} of {most_hats} hats"
  >
    for at in 0..most_hats {
      <g transform="translate({at * 40 + 20} 20)">
        <path
          class.earned={at < count}
          style.animation-delay="{at * 220}ms"
          d="M-12 -3C-14 -23 14 -23 12 -3Q16 -3 18 -6C19 6 -19 6 -18 -6Q-16 -3 -12 -3Z"
        />
      </g>
    }
  </svg>
}

pub view Rosette() {
  <svg class="rosette" viewBox="-12 -12 24 32" role="img" aria-label="Rosette">
    <path class="ribbons" d="M-7 4L-10 18L-5 16L-2 20L0 8L2 20L5 16L10 18L7 4Z"/>
    <circle class="pleats" r="8.5" pathLength="12"/>
    <circle class="boss" r="4.5"/>
  </svg>
}
