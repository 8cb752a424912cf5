// A slider that a finger can scroll the page over. The browser's own jumps to a finger as soon as
// it lands, so this one holds that value back until it knows that the finger isn't scrolling.
import browser

// A finger that stays within this many pixels of where it landed is tapping.
const tap_reach = 8.0

// A finger has `landed` until it moves far enough to show whether it's sliding or scrolling.
// Meanwhile `held_back` is the value that the browser's slider has jumped to, if any, which is only
// set if the touch turns out to be a tap.
type Finger = lifted | landed(x: F64, y: F64, held_back: Int?) | sliding | scrolling

fn landing(event: TouchEvent) -> Finger {
  // A touch can't be cancelled if it's the one that stops a gliding page.
  if not event.cancelable { return :scrolling }
  [touch] = event.target_touches else return :scrolling
  :landed(touch.client_x, touch.client_y, none)
}

fn Finger.after_move(self, event: TouchEvent) -> Finger {
  :landed(x, y, _) = self else return self
  [touch] = event.target_touches else return :scrolling
  (sideways, upright) = ((touch.client_x - x).abs(), (touch.client_y - y).abs())
  if max(sideways, upright) < tap_reach { return self }
  if sideways > upright { :sliding } else { :scrolling }
}

fn touch_event(handle: EventHandle) -> TouchEvent? { browser.event_of(handle)?.as<TouchEvent>() }

pub view Slider(amount: Int, on.set: Int, ...input) {
  var finger = Finger.lifted

  fn offer(offered: Int) {
    match @finger {
      :lifted | :sliding => on.set(offered)
      :landed(x, y, _) => @finger = :landed(x, y, offered)
      :scrolling => {}
    }
  }

  fn lift() {
    if @finger is :landed(_, _, some(held_back)) { on.set(held_back) }
    @finger = :lifted
  }

  // The browser cancels the pointer when it takes the finger to scroll with. The finger is still
  // down, and is ignored until its touch ends. With no finger down, nothing would end that.
  fn yield_to_scrolling() {
    if @finger != :lifted { @finger = :scrolling }
  }

  // A touch is cancelled when something interrupts it, such as a call. No "touchend" will come, so
  // the finger counts as lifted, but not as a tap.
  fn abandon() { @finger = :lifted }

  <input
    ...
    type="range"
    value={amount}
    on.input={offer(value)}
    on.touchstart={@finger = landing(touch_event(event.handle) else return)}
    on.touchmove={@finger = @finger.after_move(touch_event(event.handle) else return)}
    on.pointercancel={yield_to_scrolling()}
    on.touchend={lift()}
    on.touchcancel={abandon()}
  />
}
