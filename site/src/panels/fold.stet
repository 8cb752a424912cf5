// A section that folds away. It stays open over a reload, since the browser can't put the reader
// back where they were on a page that has grown shorter.
import storage

pub view Fold(name: Str, title: Str, children: view()) {
  live saved = storage.slot("open-{name}", false, area: :tab, shows_notice: false)

  // After this the browser does the folding, so that it works even if nothing can be saved.
  var begins_open = @saved.value
  var is_open = @saved.value

  fn toggle() {
    @is_open = not @is_open
    @saved.set(@is_open)
  }

  // Back or Forward can bring this page back as it was left, after another has folded its own.
  task save_on_return {
    loop {
      await Window.wait_for(["pageshow"])
      @saved.set(@is_open)
    }
  }

  <details class="panel screen-only" open={@begins_open}>
    <summary on.click={toggle()}>{title}</summary>
    children()
  </details>
}
