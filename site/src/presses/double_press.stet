// Tells when a press is the second half of a double one, and would do the first half's work again
// or land on what has taken its place.
import browser
import ../state/painting

// A double click on one of these counts once, even if it's still there for the second half.
const single_use = "dialog button, [role=menuitem], [data-removes]"

// How soon and how near a second press is the rest of a double one, with the distances in pixels.
const double_time = 500ms
const mouse_slip = 5.0
const finger_slip = 32.0

// A dialog counts as a control, since a click outside it closes it.
data Click { control: Element, x: F64, y: F64, is_recent: Bool = true }

// The last click, until there's other typing or pressing. Any click may turn out to be a first
// half.
var first_half: Click? = none

// Whether the press that's under way is such a second half.
pub var is_dropping = false

pub fn note_first_half(click: MouseEvent) {
  control = click.target_element?.closest("button, dialog") else return
  @first_half = Click { control, x: click.client_x, y: click.client_y }
  age_first_half()
}

pub fn forget_first_half() { @first_half = none }

// The time runs from when the click's work is drawn, which on a large plan takes longer than this.
action age_first_half() {
  restart if running

  _ = await Window.next_frame()
  await sleep(double_time)
  if @first_half is some(click) { @first_half = Click { ..click, is_recent: false } }
}

pub fn judge_pointerdown(press: browser.PointerEvent) {
  @is_dropping =
    @first_half is some(click) and click.is_recent and click.is_near(press) and click.is_spent()
}

// Only now does the browser tell of a double click, which a person may have set to be slower. Its
// pointerdown has been let through, and may have begun a stroke.
pub fn judge_mousedown(press: MouseEvent) {
  if press.detail > 1 and @first_half is some(click) and click.is_spent() {
    @is_dropping = true
    painting.cancel()
  }
}

pub fn stop_dropping() { @is_dropping = false }

fn Click.is_near(self, press: browser.PointerEvent) -> Bool {
  slip = if press.pointer_type == "mouse" { mouse_slip } else { finger_slip }
  (press.client_x - @x).abs() <= slip and (press.client_y - @y).abs() <= slip
}

// Whether a second press here would do its work again, or would land on what has taken its place.
fn Click.is_spent(self) -> Bool {
  box = @control.get_bounding_client_rect()
  is_still_there =
    box.left - 1.0 <= @x <= box.right + 1.0 and box.top - 1.0 <= @y <= box.bottom + 1.0
  @control.matches(single_use) or not is_still_there
}
