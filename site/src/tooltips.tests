// A tooltip mustn't get between the pointer and a control.
import test_tabs { BrowserTab, css, open_tab, role, wait }
import ./helpers { chalk, classic, squares }

with test_tabs

const wash = "Wash it all away"

fn rest_on(tab: BrowserTab, target: Str) {
  tab.hover(target)
  wait(1s)
  expect tab.is_visible(role(:tooltip))
}

// A step fails if something else is at the point that it's given.
fn move_to_and_click(tab: BrowserTab, target: Str) {
  box = tab.bounding_box(target)
  tab.point_at(target, box.width / 2.0, box.height / 2.0)
  tab.pointer_down()
  tab.pointer_up()
}

test "after a square's tooltip, one click works on the control below" {
  tab = open_tab(classic)
  (width, height) = each((1280, 800), (1700, 1000))
  tab.resize(width, height)
  chalk(tab, "muffin")
  rest_on(tab, "Rub out muffin, allowed")
  move_to_and_click(tab, wash)
  expect squares(tab) == []

  chalk(tab, "muffin sofa wig")
  rest_on(tab, "Rub out sofa, forbidden")
  move_to_and_click(tab, "Rub out muffin, allowed")
  expect squares(tab) == ["sofa", "wig"]
}

test "the keyboard's focus shows a tooltip while the pointer is left on another control" {
  tab = open_tab(classic)
  chalk(tab, "muffin")
  tab.point_at("sofa", 10.0, 10.0)
  tab.focus(wash)
  tab.press("shift+tab")
  wait(1s)
  expect tab.texts(role(:tooltip)) == ["Ruled out 389 misunderstandings. Click to rub it out."]
}
