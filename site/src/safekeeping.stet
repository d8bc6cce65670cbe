// Whether the browser is keeping the shelf and the memos, and what the page does while it isn't.
import browser
import ./memos
import ./store

const retry_time = 5s

pub live is_loaded = store.is_loaded and memos.is_loaded
pub live is_unavailable = store.is_unavailable or memos.is_unavailable

// The browser doesn't say when there's room again.
task retry {
  run while store.has_failed or memos.has_failed

  loop {
    await sleep(retry_time)
    store.synchronize()
    if memos.has_failed { memos.save_again() }
  }
}

task ask_before_closing {
  run while not store.is_saved

  window.on_beforeunload(event => event.prevent_default())
  await until store.is_saved
}
