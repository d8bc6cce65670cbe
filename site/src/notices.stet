// The notices about what the browser can't keep, or can't read.
import widgets/toasts
import ./earlier
import ./library
import ./memos
import ./safekeeping
import ./store
import ./studio

pub view Notices() {
  // Each unreadable design is put away by itself, so that the next one to be damaged is announced.
  live unannounced = (
    store.unreadable + if earlier.is_unreadable { ["design"] } else { [] }
  ).filter(id => not memos.is_notice_put_away(id))

  task announce_unreadable {
    run while safekeeping.is_loaded and not @unannounced.is_empty()

    text = "Your saved design couldn't be read."
    if await toasts.show_with_button(text, "Don't show again", kind: :warning, duration: 0s) {
      for id in copy @unannounced { memos.put_notice_away(id) }
    }
  }

  task announce_unsaved {
    run while store.has_failed or safekeeping.is_unavailable

    text = "This browser can't keep your changes."
    while await toasts.show_with_button(text, "Save to a file", kind: :error, duration: 0s) {
      library.download(studio.work)
    }
  }

  <toasts.ToastList/>
}
