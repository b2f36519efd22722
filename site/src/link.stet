// Links to numbered years, which carry the year's number and may carry its stamps.
import browser
import icons { Icon }
import router
import widgets/dialog
import widgets/toasts
import ./game
import ./notices { warn }
import ./rules/annals { first_number, last_number }
import ./rules/season { Season }
import ./rules/transcript { query_with_stamps, read_stamps }
import ./rules/years { read_numbered }

// This is a port so that a test can be a browser that won't copy.
pub port Copier {
  put(text: Str) within forever -> copied | refused
}

pub data BrowserCopier {}

pub BrowserCopier is Copier {
  fn put(self, text: Str) -> Copier.put {
    if await Clipboard.write(text) { :copied } else { :refused }
  }
}

task follow_the_link {
  (name, stamps) = (router.query("year"), router.query("stamps"))
  is_broken = stamps is none and has_broken_stamps(router.url)
  if name is none and stamps is none and not is_broken { return }

  // Left in the address, the link would bring its year back at every reload.
  router.replace("/")
  year = read_numbered(name else "") else {
    warn("That link’s year isn’t in the annals, which run from {first_number} to {last_number}.")
    return
  }

  if stamps is none and not is_broken {
    game.turn_to(year)
  } else if stamps is some(text) and read_stamps(year, text) is some(season) {
    game.bring(season)
  } else {
    warn("That link’s stamps couldn’t be read, so nothing has changed. It may have been cut short.")
  }
}

// Whether a year's link ends partway through the word "stamps", or has "&amp;" before that word.
fn has_broken_stamps(address: Str) -> Bool {
  query = address.cut('#').0.cut('?').1 else return false
  var plain = query.replace("%3B", ";")
  while plain.contains("&amp;") { plain = plain.replace("&amp;", "&") }

  parts = plain.split('&').list()
  last = parts[parts.size - 1]
  parts.any(part => part.cut('=').0 == "stamps")
    or (not last.is_empty() and "stamps".starts_with(last) and plain.contains("year="))
}

pub view CopyLinks(season: Season, is_small: Bool = false) {
  // Copying a link never writes the save, which every change to the game does.
  claim never uses Storage.set

  var uncopied: Text? = none

  action copy_it(query: Text, news: Text) {
    skip if running

    address = "{window.origin}{window.location.pathname}?{query}"
    if await Copier.put(address) is :copied { toasts.show(news) } else { @uncopied = address }
  }

  year = season.year()

  <button
    class.small={is_small}
    on.click={copy_it("year={year}", "A link to {year.title()} has been copied.")}
  >
    <Icon name={icons.link}/>"Copy link"
  </button>
  <button
    class.small={is_small}
    disabled={not season.is_begun()}
    on.click={copy_it(
      query_with_stamps(season),
      "A link to {year.title()} has been copied, with your stamps.",
    )}
  >
    "Copy with stamps"
  </button>
  if @uncopied is some(address) {
    <dialog.Dialog aria-label="The link" on.close={@uncopied = none}>
      <div class="stack">
        <h2>"The link"</h2>
        <p>"This browser wouldn’t copy it, so here it is to copy by hand."</p>
        <p class="address">{address}</p>
        <button on.click={@uncopied = none}>"Close"</button>
      </div>
    </dialog.Dialog>
  }
}
