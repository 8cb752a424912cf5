// Keeps a value that's on show in one of the tab's own slots, so that a reload finds it.
import json { Json }
import storage

// The caller makes the slot, since Stet only checks old saves against a key that's written out.
pub helper tab_memory<T: Json + Equal + Copy + Owned>(saved: storage.slot<T>) {
  // This is a copy of what's saved, so that the page goes on working in a browser that won't save.
  pub var value = saved.value

  pub fn set(next: T) {
    @value = next
    saved.set(next)
  }

  // Back or Forward can bring this page back as it was left, after another page in the tab has
  // saved its own value. The slot may not have heard of that, so it has to read again. A plain load
  // is a "pageshow" too, and comparing first keeps that from saving, or warning that it can't.
  task save_on_return {
    loop {
      await Window.wait_for(["pageshow"])
      saved.read_again()
      if saved.value != @value { saved.set(@value) }
    }
  }
}
