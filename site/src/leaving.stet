import browser

// Has the browser ask before the page is reloaded or closed, until the caller is stopped. With
// `router.ask_before_leaving` in the page, `dialog.confirm` declines the question that Open asks.
pub fn ask_before_leaving() {
  window.on_beforeunload(event => event.prevent_default())
  await until false
}
