// Scrolls the page after a story as it's told, until the player scrolls it by hand.
import browser
import page { Rect }

// How far down the page was as the telling began, and where this last left it in a window so wide.
data Trail { start: F64, latest: F64, width: Int }

var trail: Trail? = none

// Whether "Skip ahead" has left its usual corner, so as not to cover a panel.
pub var is_skip_aside = false

fn leave_trail(start: F64) {
  @trail = Trail { start, latest: window.scroll_y, width: Window.size().0 }
}

// The strip has only its first panel, which is never under the usual corner.
pub fn begin() {
  @is_skip_aside = false
  await next_draw()
  start = window.scroll_y
  Window.scroll_into_view("panels")
  await next_draw()
  leave_trail(start)
}

pub fn stop() { @trail = none }

// Call this before the strip grows, since the browser may move the page for that. It also does when
// a phone is turned.
pub fn stop_if_scrolled() {
  if @trail is some(trail) and window.scroll_y != trail.latest and Window.size().0 == trail.width {
    stop()
  }
}

pub fn show_latest_panel() {
  skip = page.rect("#skip") else return
  if @trail is some(trail) and latest_panel() is some(panel) {
    overhang = panel.y + panel.height - F64(Window.size().1)
    if panel.y < 0.0 or overhang > 0.0 {
      // This leaves room below it for the button, unless that would hide its top.
      window.scroll_by(0.0, min(overhang + 1.5 * skip.height, panel.y).floor())
    }

    leave_trail(trail.start)
  }

  if latest_panel() is some(panel) and panel.overlaps(skip) { @is_skip_aside = not @is_skip_aside }
}

// The box that the panel will fill. It's small and askew as it lands, but its middle stays put, and
// its row ends where the strip does.
fn latest_panel() -> Rect? {
  strip = try page.rect("#panels")
  panel = try (try document.query_selector("#panels > :last-child")).as<HTMLElement>()
  drawn = panel.get_bounding_client_rect()
  (middle_x, middle_y) = (drawn.x + drawn.width / 2.0, drawn.y + drawn.height / 2.0)
  (width, height) = (F64(panel.offset_width), 2.0 * (strip.y + strip.height - middle_y))
  Rect { x: middle_x - width / 2.0, y: middle_y - height / 2.0, width, height }
}

// Following mustn't change where the page comes to rest, so that's found from where it began.
pub fn go_back() {
  stop_if_scrolled()
  if @trail is some(trail) { window.scroll_to(0.0, trail.start) }
  stop()
}
