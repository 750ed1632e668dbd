import browser
import router
import site
import widgets/toasts
import widgets/tooltips
import ./progress
import ./rules/secrets { secret_with_code }
import ./rules/syllabus { syllabus }
import ./rules/topic { Topic }
import ./views/classroom { Classroom }
import ./views/masthead { Masthead }
import ./views/own_rule { OwnRule }

// The lesson is named in the query, and not the path, so the page can be served from any folder.
const config = site.Config { base: "./" }

fn lesson_in_address() -> Int? {
  number = try (try router.query("lesson")).to_int()
  if 1 <= number <= syllabus.size { number } else { none }
}

action copy_link() {
  skip if running

  if await Clipboard.write(window.location.href) {
    toasts.show("The link is copied.", kind: :success)
  } else {
    toasts.show("This browser wouldn't copy it. The link is in the address bar.")
  }
}

view Page() {
  // This is a var, so that the page doesn't move on by itself the moment that a lesson succeeds.
  var first_lesson = progress.first_untaught_lesson()
  var is_making_up = false

  // Whether the pointer has moved since the focus did.
  var is_pointing = false
  live number = lesson_in_address() else @first_lesson
  live code = router.query("secret")
  live own_secret = secret_with_code(@code else "")

  task report_damaged_link {
    run while @code is not none and @own_secret is none

    toasts.show("That link's secret is smudged, so here is a lesson instead.")
  }

  task report_damaged_save {
    run while progress.is_lost

    toasts.show("Your saved lessons are smudged, so you're starting afresh.", duration: 0s)
  }

  task report_damaged_lesson {
    run while progress.is_partly_lost

    toasts.show("Part of your save was smudged. The rest is as you left it.", duration: 0s)
  }

  <div
    class="page dark"
    class.pointing={@is_pointing}
    on.pointermove={@is_pointing = true}
    on.focusin={@is_pointing = false}
  >
    <Masthead
      current={if @own_secret is none { @number } else { none }}
      on.make_up={@is_making_up = true}
    />
    if @own_secret is some(secret) {
      <Classroom key={secret} topic={Topic("A secret of your own", secret)}>
        <button class="primary" on.click={copy_link()}>"Copy a link for a friend"</button>
      </Classroom>
    } else {
      <Classroom key={@number} number={@number} topic={syllabus[@number - 1]}>
        if @number < syllabus.size {
          <a class="button primary" href="?lesson={@number + 1}">"Next lesson"</a>
        } else {
          <button class="primary" on.click={@is_making_up = true}>"Now make up your own"</button>
        }
      </Classroom>
    }
    if @is_making_up { <OwnRule on.close={@is_making_up = false}/> }
    <toasts.ToastList/>
    <tooltips.Tooltips popup_class="tooltip"/>
  </div>
}
