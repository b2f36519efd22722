// Links to numbered years, which carry the year's number and may carry its stamps.
import browser
import icons { Icon }
import router
import widgets/dialog
import widgets/toasts
import ./game
import ./notices { warn }
import ./rules/address { query_for, query_with_stamps, read_link, stamps_word, year_word }
import ./rules/annals { first_number, last_number }
import ./rules/season { Season }

// This is a port so that a test can be a browser that won't copy.
pub port Copier {
  put(text: Str) within forever -> copied | refused
}

pub data BrowserCopier {}

pub BrowserCopier is Copier {
  fn put(self, text: Str) -> Copier.put {
    if await Clipboard.write(text) { :copied } else { :refused }
  }
}

task follow_the_link {
  link = read_link(router.url, router.query(year_word), router.query(stamps_word)) else return

  // Left in the address, the link would bring its year back at every reload.
  router.replace("/")
  match link {
    :to_year(year) => game.turn_to(year)
    :with_stamps(season) => game.bring(season)
    :no_such_year =>
      warn("That link’s year isn’t in the annals, which run from {first_number} to {last_number}.")
    :unreadable_stamps => warn(
      "That link’s stamps couldn’t be read, so nothing has changed. It may have been cut short."
    )
  }
}

pub view CopyLinks(season: Season, is_small: Bool = false) {
  // Copying a link never writes the save, which every change to the game does.
  claim never uses Storage.set

  var uncopied: Text? = none

  action copy_it(query: Text, news: Text) {
    skip if running

    address = "{window.origin}{window.location.pathname}?{query}"
    if await Copier.put(address) is :copied { toasts.show(news) } else { @uncopied = address }
  }

  year = season.year()

  <button
    class.small={is_small}
    on.click={copy_it(query_for(year), "A link to {year.title()} has been copied.")}
  >
    <Icon name={icons.link}/>"Copy link"
  </button>
  <button
    class.small={is_small}
    disabled={not season.is_begun()}
    on.click={copy_it(
      query_with_stamps(season),
      "A link to {year.title()} has been copied, with your stamps.",
    )}
  >
    "Copy with stamps"
  </button>
  if @uncopied is some(address) {
    <dialog.Dialog aria-label="The link" on.close={@uncopied = none}>
      <div class="stack">
        <h2>"The link"</h2>
        <p>"This browser wouldn’t copy it, so here it is to copy by hand."</p>
        <p class="address">{address}</p>
        <button on.click={@uncopied = none}>"Close"</button>
      </div>
    </dialog.Dialog>
  }
}
