// A section that folds away. It stays open over a reload, since the browser can't put the reader
// back where they were on a page that has grown shorter.
import browser
import storage
import ../tab_memory { tab_memory }

pub view Fold(name: Str, title: Str, children: view()) {
  live slot = storage.slot("open-{name}", false, area: :tab, shows_notice: false)
  live is_open = tab_memory(@slot)

  // The browser does the folding, and this keeps up with it.
  fn follow(handle: EventHandle) {
    toggle = browser.event_of(handle)?.as<ToggleEvent>() else return
    @is_open.set(toggle.new_state == "open")
  }

  <details class="panel screen-only" open={@is_open.value} on.toggle={follow(event.handle)}>
    <summary>{title}</summary>
    children()
  </details>
}
