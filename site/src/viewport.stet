// What the browser's window is showing of the page, and how to make it show the focus.
import browser

// Whether the point at these shares of an element's width and height is on the screen.
pub fn shows(id: Str, across: F64, down: F64) -> Bool {
  element = document.get_element_by_id(id) else return false
  box = element.get_bounding_client_rect()
  is_shown_at(element, box.x + across * box.width, box.y + down * box.height)
}

// Whether all of an inline element's words are on the screen, on however many lines.
pub fn shows_words(id: Str) -> Bool {
  element = document.get_element_by_id(id) else return false
  lines = element.get_client_rects()
  not lines.is_empty()
    and lines.all(
      line => is_shown_at(element, line.left + 1.0, line.top + 1.0)
        and is_shown_at(element, line.right - 1.0, line.bottom - 1.0)
    )
}

fn is_shown_at(element: Element, x: F64, y: F64) -> Bool {
  // The browser finds no element at a point that's scrolled out of the window, or out of a box.
  Window.is_visible() and is_in_zoom(x, y) and document.elements_from_point(x, y).has(element)
}

// A pinch magnifies a part of the window, and leaves the rest off the screen.
fn is_in_zoom(x: F64, y: F64) -> Bool {
  part = window.visual_viewport else return true
  0.0 <= x - part.offset_left < part.width and 0.0 <= y - part.offset_top < part.height
}

// Scrolls no further than it takes to show the element that has the focus, or centers on one that's
// taller than the window.
pub fn scroll_to_focus() {
  element = document.active_element else return
  fits = element.get_bounding_client_rect().height <= F64(Window.size().1)
  element.scroll_into_view(block: if fits { :nearest } else { :center })
}
