// Links to numbered years, which carry the year's number and none of its stamps.
import browser
import icons { Icon }
import router
import widgets/dialog
import widgets/toasts
import ./game
import ./rules/annals { first_number, last_number }
import ./rules/years { Year, read_numbered }

// This is a port so that a test can be a browser that won't copy.
pub port Copier {
  put(text: Str) within forever -> copied | refused
}

pub data BrowserCopier {}

pub BrowserCopier is Copier {
  fn put(self, text: Str) -> Copier.put {
    if await Clipboard.write(text) { :copied } else { :refused }
  }
}

task follow_the_link {
  name = router.query("year") else return

  // Left in the address, the link would bring its year back at every reload.
  router.replace("/")
  if read_numbered(name) is some(year) {
    game.turn_to(year)
  } else {
    toasts.show(
      "That link’s year isn’t in the annals, which run from {first_number} to {last_number}.",
      kind: :warning,
      duration: 0s,
    )
  }
}

pub view CopyLink(year: Year, ...button) {
  var uncopied: Text? = none

  action copy_it() {
    skip if running

    (address, title) = ("{window.origin}{window.location.pathname}?year={year}", year.title())
    if await Copier.put(address) is :copied {
      toasts.show("A link to {title} has been copied.")
    } else {
      @uncopied = address
    }
  }

  <button on.click={copy_it()} ...><Icon name={icons.link}/>"Copy link"</button>
  if @uncopied is some(address) {
    <dialog.Dialog aria-label="The link" on.close={@uncopied = none}>
      <div class="stack">
        <h2>"The link"</h2>
        <p>"This browser wouldn’t copy it, so here it is to copy by hand."</p>
        <p class="address">{address}</p>
        <button on.click={@uncopied = none}>"Close"</button>
      </div>
    </dialog.Dialog>
  }
}
