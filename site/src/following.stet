// Scrolls the page after a story as it's told, until the player scrolls it by hand, and keeps
// "Skip ahead" off the latest panel. The telling in game.stet calls each of these steps.
import browser
import page { Rect }

// How far down the page was as the telling began, and where this last left it in a window so wide.
data Trail { origin: F64, latest: F64, width: Int }

// This is none unless the page is following a story.
var trail: Trail? = none

// Whether "Skip ahead" has left its usual corner, so as not to cover a panel.
pub var is_skip_aside = false

fn leave_trail(origin: F64) {
  @trail = Trail { origin, latest: window.scroll_y, width: Window.size().0 }
}

// Scrolls to the strip. It has only its first panel, which is never under the usual corner.
pub fn start() {
  Window.scroll_into_view("story")
  @is_skip_aside = false
  await next_draw()
  origin = window.scroll_y
  Window.scroll_into_view("panels")
  await next_draw()
  leave_trail(origin)
}

pub fn stop() { @trail = none }

// Following mustn't change where the page comes to rest, so that's found from where it began. But a
// page that the player has scrolled is theirs, and isn't moved back.
pub fn stop_and_scroll_back() {
  stop_if_scrolled()
  if @trail is some(trail) { window.scroll_to(0.0, trail.origin) }
  stop()
}

// Call this before the strip grows, since the browser may move the page for that. It also does when
// a phone is turned.
pub fn stop_if_scrolled() {
  if @trail is some(trail) and window.scroll_y != trail.latest and Window.size().0 == trail.width {
    stop()
  }
}

// The button moves aside even if the player has stopped the following.
pub fn show_panel_clear_of_skip() {
  skip = page.rect("#skip") else return
  scroll_to_latest_panel(room_below: 1.5 * skip.height)
  move_skip_off_latest_panel(skip)
}

// The room below the panel is only left if that wouldn't hide its top.
fn scroll_to_latest_panel(room_below: F64) {
  if @trail is some(trail) and latest_panel() is some(panel) {
    overhang = panel.y + panel.height - F64(Window.size().1)
    if panel.y < 0.0 or overhang > 0.0 {
      window.scroll_by(0.0, min(overhang + room_below, panel.y).floor())
    }

    leave_trail(trail.origin)
  }
}

fn move_skip_off_latest_panel(skip: Rect) {
  if latest_panel() is some(panel) and panel.overlaps(skip) { @is_skip_aside = not @is_skip_aside }
}

// The box that the panel will fill. It's small and askew as it lands, but its middle stays put, and
// its row ends where the strip does.
fn latest_panel() -> Rect? {
  strip = try page.rect("#panels")
  panel = try (try document.query_selector("#panels > :last-child")).as<HTMLElement>()
  drawn = panel.get_bounding_client_rect()
  (middle_x, middle_y) = (drawn.x + drawn.width / 2.0, drawn.y + drawn.height / 2.0)
  (width, height) = (F64(panel.offset_width), 2.0 * (strip.y + strip.height - middle_y))
  Rect { x: middle_x - width / 2.0, y: middle_y - height / 2.0, width, height }
}
