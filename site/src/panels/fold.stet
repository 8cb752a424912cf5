// A section that folds away. It stays open over a reload, since the browser can't put the reader
// back where they were on a page that has grown shorter.
import storage

pub view Fold(name: Str, title: Str, children: view()) {
  live is_open = storage.slot("open-{name}", false, area: :tab, shows_notice: false)

  // After this the browser does the folding, so that it works even if nothing can be saved.
  var begins_open = @is_open.value

  <details class="panel screen-only" open={@begins_open}>
    <summary on.click={@is_open.set(not @is_open.value)}>{title}</summary>
    children()
  </details>
}
