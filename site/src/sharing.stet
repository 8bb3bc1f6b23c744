// Copies a link to the open hat, and opens one that has been sent.
import browser
import icons { Icon }
import router
import widgets/toasts
import ./link
import ./studio

pub view ShareButton() {
  task open_link {
    restart on router.fragment()

    fragment = router.fragment()
    if not link.is_hat(fragment) { return }
    if link.design_in(fragment) is some(design) {
      name = design.with_short_names().name
      if not await studio.receive(design) {
        return toasts.show("“{name}” couldn't be saved, so keep its link.", kind: :error)
      }

      toasts.show("“{name}” is now among your hats.", kind: :success)
    } else {
      toasts.show(
        "That link is damaged. Ask for it again, with all of its letters.",
        kind: :error,
        duration: 0s,
      )
    }

    // A reload mustn't bring back the hat as it was sent.
    router.replace("#")
  }

  fn share() {
    address = "{window.origin}{router.url.cut('#').0}#{link.fragment_for(studio.design)}"
    is_copied = await Clipboard.write(address)
    toasts.show(
      if is_copied {
        "Copied a link that holds this whole hat."
      } else {
        "This browser wouldn't copy the link."
      }
    )
  }

  <button on.click={await share()}><Icon name={icons.link}/>"Share"</button>
}
