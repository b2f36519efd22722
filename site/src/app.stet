import widgets/dialog
import widgets/tooltips
import ./almanac/almanac { Almanac }
import ./desk/desk { Desk }
import ./desk/keys
import ./game
import ./masthead { Masthead }
import ./rules/career { Career }

// No handler starts a year over without asking.
claim before Career.start_over(_, _) { dialog.confirm returned true }

task show_the_top {
  restart on game.is_reading

  Window.scroll_to("top")
}

view Page() {
  <div id="top" class="light customs" on.keydown={keys.press(event)}>
    <Masthead/>
    <main>
      if game.is_reading { <Almanac/> } else { <Desk/> }
    </main>
    <dialog.ConfirmDialog/>
    <tooltips.Tooltips/>
  </div>
}
