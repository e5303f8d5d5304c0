// Keeps one service in the browser. Unlike a `storage.slot`, it's read only as the page opens, so
// each tab goes on with its own.
import browser
import widgets/toasts
import ./rules/sitting { Sitting }

const storage_key = "service"

// What this tab last read or wrote. Anything else that's kept is another tab's service.
var own_text: Text? = none
var is_failing = false

// Whether this copy of the page is only waiting for a reload to replace it.
pub var is_stale = false

// On Back or Forward, a browser may wake the page as she left it, whatever has been kept since.
task reload_when_woken {
  window.on_pageshow(event => if event.persisted { reload() })
  await sleep(forever)
}

fn reload() {
  @is_stale = true
  window.location.reload()
}

pub fn reopen() -> Sitting? {
  @own_text = Storage.get(:local, storage_key)
  Sitting.from_text(try @own_text)
}

pub fn save(changed: Sitting) {
  if @is_stale { return }
  text = changed.to_text()
  if Storage.set(:local, storage_key, text) {
    (@own_text, @is_failing) = (text, false)
    return
  }

  // Reopening an older copy would take back dishes that have been cooked since.
  forget()
  if not @is_failing {
    toasts.show("This browser can't keep the service, so a reload would end it.", kind: :warning)
  }

  @is_failing = true
}

pub fn forget() {
  if Storage.get(:local, storage_key) == @own_text { _ = Storage.set(:local, storage_key, none) }
  @own_text = none
}
