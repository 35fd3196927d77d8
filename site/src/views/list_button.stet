// A list's button that's still under the pointer once it has acted, and may then stand for the next
// row. Stet only drops the rest of a double-click if a different control has taken its place.

// A tap isn't always told that it's the second of two.
const double_tap_ms = 500.0

pub view ListButton(on.click, children: view(), ...button) {
  var last_tap: F64? = none

  fn press(event: PointerEvent) {
    is_second_tap =
      event.touch and @last_tap is some(last) and event.time_stamp - last < double_tap_ms
    if event.click_count > 1 or is_second_tap { return }
    if event.touch { @last_tap = event.time_stamp }
    on.click()
  }

  <button on.click={press(event)} ...>children()</button>
}
