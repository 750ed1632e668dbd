// The title, and the links to the lessons.
import icons { Icon }
import ../progress
import ../rules/syllabus { syllabus }
import ../sound
import ./chalk { Chalk }
import ./help { Help }
import ./report { Hats, Rosette }

pub view Masthead(current: Int?, on.make_up) {
  var is_how_to_play_open = false

  <header class="masthead">
    <h1><Chalk text="teaching the visitor hopscotch"/></h1>
    <nav aria-label="Lessons">
      for at, topic in syllabus key at {
        slate = progress.slate_of(topic.secret)
        hats = slate.best.map(best => topic.hats_for(best))
        and_rosette = if slate.has_rosette { " and a rosette" } else { "" }
        <a
          href="?lesson={at + 1}"
          aria-label="Lesson {at + 1}: {topic.title}"
          aria-current={if current == at + 1 { "page" }}
          aria-description={hats.map(
            count => "Taught, with {count.with_noun("hat", "hats")}{and_rosette}"
          )}
          data-tip={topic.title}
        >
          "{at + 1}"
          if hats is some(count) { <Hats count={count}/> }
          if slate.has_rosette { <Rosette/> }
        </a>
      }
    </nav>
    <div class="tools">
      <Tool label="Make up a secret" on.click={on.make_up()}><Icon name={icons.pencil}/></Tool>
      <Tool label="Sound" aria-pressed={sound.is_on} on.click={sound.toggle()}>
        <Icon name={if sound.is_on { icons.volume_2 } else { icons.volume_x }}/>
      </Tool>
      <Tool label="How to play" on.click={@is_how_to_play_open = true}>
        <Icon name={icons.circle_question_mark}/>
      </Tool>
    </div>
  </header>
  if @is_how_to_play_open { <Help on.close={@is_how_to_play_open = false}/> }
}

view Tool(label: Str, children: view(), ...button) {
  <button class="ghost icon" aria-label={label} data-tip={label} ...>children()</button>
}
