// The title, and the links to the lessons.
import ../rules/syllabus { syllabus }
import ./chalk { Chalk }

pub view Masthead(current: Int?) {
  <header class="masthead">
    <h1><Chalk text="teaching the visitor hopscotch"/></h1>
    <nav aria-label="Lessons">
      for at, topic in syllabus key at {
        <a
          href="?lesson={at + 1}"
          aria-label="Lesson {at + 1}: {topic.title}"
          aria-current={if current == at + 1 { "page" }}
          data-tip={topic.title}
        >
          "{at + 1}"
        </a>
      }
    </nav>
  </header>
}
