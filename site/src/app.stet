import router
import site
import widgets/toasts
import widgets/tooltips
import ./progress
import ./rules/syllabus { syllabus }
import ./views/classroom { Classroom }
import ./views/masthead { Masthead }

// The lesson is named in the query, and not the path, so the page can be served from any folder.
const config = site.Config { base: "./" }

fn lesson_in_address() -> Int? {
  number = try (try router.query("lesson")).to_int()
  if 1 <= number <= syllabus.size { number } else { none }
}

view Page() {
  // This is a var, so that the page doesn't move on by itself the moment that a lesson succeeds.
  var first_lesson = progress.first_untaught_lesson()
  live number = lesson_in_address() else @first_lesson
  live topic = syllabus[@number - 1]

  <div class="page dark">
    <Masthead current={@number}/>
    <Classroom key={@topic.secret} topic={@topic} heading="Lesson {@number} · {@topic.title}">
      if @number < syllabus.size {
        <a class="button primary" href="?lesson={@number + 1}">"Next lesson"</a>
      }
    </Classroom>
    <toasts.ToastList/>
    <tooltips.Tooltips/>
  </div>
}
