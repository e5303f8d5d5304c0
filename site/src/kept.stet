// Keeps one service in the browser. Unlike a `storage.slot`, it's read only as the page opens, so
// each tab goes on with its own.
import browser
import widgets/toasts
import ./rules/sitting { Sitting }

const storage_key = "service"

// What this tab last read or wrote. Anything else that's kept is another tab's service.
var own_text: Text? = none
var is_failing = false

// Whether this copy of the page is only waiting for a reload to replace it.
pub var is_stale = false

// A browser may show a copy of the page that it already has, whatever has been kept since. On Back
// or Forward it's the one that she left, and by its address it may have been loaded as she typed.
task reload_old_copy {
  window.on_pageshow(event => if event.persisted { reload() })
  document.on("prerenderingchange", _ => if not is_own_kept() { reload() })
  await sleep(forever)
}

fn reload() {
  @is_stale = true
  window.location.reload()
}

fn is_own_kept() -> Bool { Storage.get(:local, storage_key) == @own_text }

pub fn reopen() -> Sitting? {
  @own_text = Storage.get(:local, storage_key)
  Sitting.from_text(try @own_text)
}

pub fn save(changed: Sitting) {
  if @is_stale { return }
  text = changed.to_text()
  if Storage.set(:local, storage_key, text) {
    (@own_text, @is_failing) = (text, false)
    return
  }

  // Reopening an older copy would take back dishes that have been cooked since.
  forget()
  if not @is_failing {
    toasts.show("This browser can't keep the service, so a reload would end it.", kind: :warning)
  }

  @is_failing = true
}

pub fn forget() {
  if is_own_kept() { _ = Storage.set(:local, storage_key, none) }
  @own_text = none
}
