// Links to numbered years, which carry the year's number and may carry its stamps.
import browser
import icons { Icon }
import router
import widgets/dialog
import widgets/toasts
import ./game
import ./rules/annals { first_number, last_number }
import ./rules/season { Season }
import ./rules/transcript { query_with_stamps, read_stamps }
import ./rules/years { read_numbered }
import ./save { warn }

// This is a port so that a test can be a browser that won't copy.
pub port Copier {
  put(text: Str) within forever -> copied | refused
}

pub data BrowserCopier {}

pub BrowserCopier is Copier {
  fn put(self, text: Str) -> Copier.put {
    if await Clipboard.write(text) { :copied } else { :refused }
  }
}

task follow_the_link {
  (name, stamps) = (router.query("year"), router.query("stamps"))
  if name is none and stamps is none { return }

  // Left in the address, the link would bring its year back at every reload.
  router.replace("/")
  year = read_numbered(name else "") else {
    warn("That link’s year isn’t in the annals, which run from {first_number} to {last_number}.")
    return
  }

  if stamps is not some(text) {
    game.turn_to(year)
  } else if read_stamps(year, text) is some(season) {
    game.bring(season)
  } else {
    warn("That link’s stamps couldn’t be read, so nothing has changed. It may have been cut short.")
  }
}

pub view CopyLinks(season: Season, is_small: Bool = false) {
  // Copying a link never writes the save, which every change to the game does.
  claim never uses Storage.set

  var uncopied: Text? = none

  action copy_it(query: Text, news: Text) {
    skip if running

    address = "{window.origin}{window.location.pathname}?{query}"
    if await Copier.put(address) is :copied { toasts.show(news) } else { @uncopied = address }
  }

  year = season.year()

  <button
    class.small={is_small}
    on.click={copy_it("year={year}", "A link to {year.title()} has been copied.")}
  >
    <Icon name={icons.link}/>"Copy link"
  </button>
  <button
    class.small={is_small}
    disabled={not season.is_begun()}
    on.click={copy_it(
      query_with_stamps(season),
      "A link to {year.title()} has been copied, with your stamps.",
    )}
  >
    "Copy with stamps"
  </button>
  if @uncopied is some(address) {
    <dialog.Dialog aria-label="The link" on.close={@uncopied = none}>
      <div class="stack">
        <h2>"The link"</h2>
        <p>"This browser wouldn’t copy it, so here it is to copy by hand."</p>
        <p class="address">{address}</p>
        <button on.click={@uncopied = none}>"Close"</button>
      </div>
    </dialog.Dialog>
  }
}
