import widgets/dialog
import widgets/toasts
import widgets/tooltips
import ./almanac/almanac { Almanac }
import ./desk/desk { Desk }
import ./desk/keys
import ./game
import ./link { BrowserCopier, Copier }
import ./masthead { Masthead }
import ./rules/career { Career }
import ./save

with Copier = BrowserCopier {}

// No handler tears up stamps without asking, whether it starts a year over, goes back in one or
// follows a link.
claim before Career.tear_up(_, _, _) { dialog.confirm returned true }

// No button or key writes the save except by handing over a Change, which touches only one year.
claim never uses Storage.set except [save.change]

task show_the_top {
  restart on game.is_reading, game.year

  Window.scroll_to("top")
}

view Page() {
  <div id="top" class="light customs" on.keydown={keys.press(event)}>
    <Masthead/>
    <main>
      if game.is_reading { <Almanac key={game.year}/> } else { <Desk/> }
    </main>
    <dialog.ConfirmDialog/>
    <toasts.ToastList/>
    <tooltips.Tooltips/>
  </div>
}
