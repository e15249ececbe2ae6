// Scrolling or pinching never changes the piece, or which doll is chosen.
import random
import test_tabs { BrowserTab, css, open_blank_tab }
import ./examples { Example }
import ./page_helpers { chosen_in, in_view, saved_in }

with test_tabs

const page = css("html")
const slider = "Length of a bar"

// Son clave is the person's own piece here, so there's nothing to undo.
fn on_a_phone() -> BrowserTab {
  tab = open_blank_tab()
  tab.add_touch_screen()
  tab.resize(390, 664)
  tab.visit("/")
  tab.store(:unsent, "piece", "\"{Example.clave.text}\"")
  tab
}

// Puts a finger on the target's middle, and then takes it by each of these offsets from there.
fn slide(tab: BrowserTab, target: Str, offsets: [(F64, F64)], finger: Int = 1) {
  (box, whole) = (tab.bounding_box(target), tab.bounding_box(page))
  (x, y) = (box.x + box.width / 2.0 - whole.x, box.y + box.height / 2.0 - whole.y)
  tab.finger_down(page, x, y, finger: finger)
  for (right, down) in offsets { tab.finger_move(page, x + right, y + down, finger: finger) }
}

fn is_scrolled(tab: BrowserTab) -> Bool { tab.bounding_box(page).y < 0.0 }

test "a swipe up from another doll scrolls, and the workbench still changes the one I tapped" {
  tab = on_a_phone()
  tab.tap("Oak 1.2")
  slide(tab, "Birch 3", [(0.0, -250.0)])
  tab.finger_up()
  expect is_scrolled(tab) and chosen_in(tab) == "Oak 1.2"
  tab.tap("Take out")
  expect saved_in(tab) == "2200_ACE_A.BB_B.3-o2o_C.DDDD_D.2ooo_E.3o3o4o2o4o"
}

test "a swipe up from the slider scrolls, and leaves the tempo" {
  tab = on_a_phone()
  slide(tab, slider, [(0.0, -60.0)])
  tab.finger_up()
  expect is_scrolled(tab) and tab.texts(css("#tempo")) == ["2.2 s a bar"]
  expect tab.value(slider) == "2200" and tab.is_disabled("Undo")
}

test "a pinch chooses nobody, and a sideways drag then chooses and fattens, as one step" {
  tab = on_a_phone()
  slide(tab, "Cherry 2.1", [])
  slide(tab, "Cherry 3.1", [(80.0, 0.0)], finger: 2)
  for finger in [1, 2] { tab.finger_up(finger: finger) }
  expect chosen_in(tab) == "Oak" and tab.is_disabled("Undo")
  slide(tab, "Birch 3", [(52.0, 0.0)])
  tab.finger_up()
  expect chosen_in(tab) == "Birch 3" and saved_in(tab).ends_with("_E.3o3o6o2o4o")
  tab.tap("Undo")
  expect saved_in(tab) == Example.clave.text and tab.is_disabled("Undo")
}

test "a tap sets the slider, and a sideways drag slides it, each as one step" {
  tab = on_a_phone()
  slide(tab, slider, [])
  tab.finger_up()
  expect saved_in(tab).starts_with("4200_")
  slide(tab, slider, [(30.0, 0.0), (150.0, 0.0)])
  expect tab.texts(css("#tempo")) == ["8.0 s a bar"]
  tab.finger_up()
  expect saved_in(tab).starts_with("8000_")
  for tempo in ["4200", "2200"] {
    tab.tap("Undo")
    expect tab.value(slider) == tempo
  }
}

test "the slider's keys still work after a swipe from it" {
  tab = on_a_phone()
  slide(tab, slider, [(0.0, -60.0)])
  tab.finger_up()
  tab.press_in(slider, "right")
  expect saved_in(tab).starts_with("2300_")
}

// A finger lands anywhere on the slider, the stage or the hint.
fn landing(tab: BrowserTab, edit dice: random.Rng) -> (F64, F64) {
  box = tab.bounding_box(
    [slider, css("#stage"), slider, css("#stage"), css("#hint")][dice.below(5)]
  )
  (box.x + box.width * dice.float(), box.y + box.height * dice.float())
}

fn all_that_counts(tab: BrowserTab) -> List<Text> {
  [saved_in(tab), in_view(tab), tab.value(slider), "{tab.is_disabled("Undo")}"]
    + tab.texts(css("aside, #tempo"))
}

test "wherever a scroll or a pinch begins, and however it wavers, everything is left as it was" {
  set_time_limit(3m)
  var dice = random.new(u32(each(0..4)))
  tab = on_a_phone()
  for target in ["Birch 2", "Look closer"] { tab.tap(target) }
  before = all_that_counts(tab)
  for _ in 0..10 {
    tab.scroll_by(css("#stage"), 0.0, -2000.0)
    (x, y) = landing(tab, edit dice)
    side = if x < 195.0 { 1.0 } else { -1.0 }
    tab.finger_down(page, x, y)
    if dice.below(2) == 0 {
      // It may stray sideways first, but the browser takes it for a drag unless it's going more up
      // or down once it has gone 15 pixels.
      strayed = x + side * 14.0 * dice.float()
      tab.finger_move(page, strayed, y)
      tab.finger_move(page, strayed, if y > 150.0 { y - 140.0 } else { y + 140.0 })
      tab.finger_move(page, x + side * 90.0, y)
    } else {
      // The first finger may be well on its way before the second lands.
      tab.finger_move(page, x + side * [0.0, 60.0][dice.below(2)], y)
      (other_x, other_y) = landing(tab, edit dice)
      tab.finger_down(page, other_x, other_y, finger: 2)
      tab.finger_move(page, x + side * 90.0, y)
      tab.finger_move(page, 390.0 - other_x, other_y, finger: 2)
      tab.finger_up(finger: 2)
    }

    tab.finger_up()
    expect all_that_counts(tab) == before
  }
}
