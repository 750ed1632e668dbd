import widgets/toasts
import widgets/tooltips
import ./rules/rule { has, lacks }
import ./views/chalk { Chalk }
import ./views/classroom { Classroom }

view Page() {
  <div class="page dark">
    <header class="masthead">
      <h1><Chalk text="teaching the visitor hopscotch"/></h1>
    </header>
    <Classroom secret={:both(has(:double), lacks(:vowel_last))}/>
    <toasts.ToastList/>
    <tooltips.Tooltips/>
  </div>
}
