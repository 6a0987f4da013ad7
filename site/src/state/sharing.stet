// Links that hold a whole beach. It's in the fragment, so no server ever sees it.
import browser
import router
import widgets/toasts
import ../rules/code
import ./editor

const prefix = "beach="

pub action copy_link() {
  skip if running

  link = "{window.location.origin}{window.location.pathname}#{prefix}{code.write(editor.beach)}"
  if await Clipboard.write(link) {
    toasts.show("Copied a link to this beach.", kind: :success)
  } else {
    toasts.show("This browser wouldn't copy the link.", kind: :error)
  }
}

task open_links {
  restart on router.fragment()

  text = router.fragment().strip_prefix(prefix) else return
  if code.parse(text) is not none {
    editor.open_link(text)
  } else {
    toasts.show("That link is damaged, so its beach can't be shown.", kind: :error)
  }

  // If the link stayed in the address, a reload would go back to it from any other scene.
  router.replace("/")
}
