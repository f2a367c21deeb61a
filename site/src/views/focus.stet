// Keeps whatever the keys are working in view, anywhere on the page. The top bar stays at the top
// of the window, and would otherwise hide it.
import browser

// The page mustn't move under the mouse, or jump back when the window is returned to.
var is_using_keys = false

// The browser takes all that's under the bar to be in view. Scroll padding wouldn't be enough,
// since a dialog gives the focus back without scrolling.
pub fn keep_clear_of(bar: HTMLElement) {
  window.on_keydown(_ => @is_using_keys = true, capture: true)
  window.on_pointerdown(_ => @is_using_keys = false, capture: true)
  window.on_wheel(_ => @is_using_keys = false, capture: true, passive: true)
  window.on_blur(_ => @is_using_keys = false)
  window.on_focusin(event => show_below(bar, event))

  // The keys can also fill in or press something that has been scrolled away since it was focused.
  window.on_input(event => show_below(bar, event))
  window.on_click(event => show_below(bar, event), capture: true)
}

// In pixels. It leaves room for the focus ring, and for the label above a flag.
const clearance = 20.0

fn show_below(bar: HTMLElement, event: Event) {
  target = event.target_element else return
  if not @is_using_keys or not target.matches(":focus") { return }

  // These don't move with the page.
  if bar.contains(target) or target.closest("dialog, [popover]") is not none { return }
  box = target.get_bounding_client_rect()
  (top, bottom) = (max(bar.get_bounding_client_rect().bottom, 0.0), window.inner_height)
  gap = (bottom - top - box.height).clamp(0.0, clearance)

  // The shortest scroll that shows all of it. If it's too tall for that, its top comes first.
  window.scroll_by(0.0, min(box.top - top - gap, max(box.bottom - bottom, 0.0)))
}
