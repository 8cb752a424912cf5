// Undo, starting again, and links that carry a design.
import browser
import icons { Icon }
import json
import router
import widgets/toasts
import ../design
import ../rules/choices { Choices }

action copy_link() {
  skip if running

  query: Href = "?design={json.encode(design.chosen)}"
  link = "{window.origin}{router.url.cut('?').0.cut('#').0}{query}"
  if await Clipboard.write(link) {
    toasts.show("Copied a link that opens this design.", kind: :success)
  } else {
    toasts.show("This browser wouldn't copy the link.", kind: :error)
  }
}

// The design comes off the address once it's open, or a reload would wipe out any changes to it.
task open_link {
  text = router.query("design") else return
  router.replace("?")
  linked = json.try_decode<Choices>(text) else {
    toasts.show("That link is damaged, so nothing has changed.", kind: :error)
    return
  }

  design.open_link(linked)
}

pub view LinkNotice() {
  if not design.is_linked { return }

  <div class="link-notice screen-only">
    <p role="status">
      "This design came from a link, and goes when you close the tab. Your own is still saved."
    </p>
    <button class="small" on.click={design.close_link()}>"Back to mine"</button>
    <button class="small" on.click={design.keep_link()}>"Keep this in place of mine"</button>
  </div>
}

pub view Toolbar() {
  <div class="toolbar screen-only">
    <button class="ghost small" disabled={not design.can_undo} on.click={design.step_back()}>
      <Icon name={icons.undo_2}/>"Undo"
    </button>
    <button class="ghost small" disabled={not design.can_redo} on.click={design.step_forward()}>
      <Icon name={icons.redo_2}/>"Redo"
    </button>
    <button
      class="ghost small"
      disabled={design.chosen == Choices {}}
      on.click={design.choose(Choices {})}
    >
      "Start again"
    </button>
    <button class="small" on.click={copy_link()}><Icon name={icons.link}/>"Copy link"</button>
  </div>
}
