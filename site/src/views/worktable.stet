// The page's layout, and all that scrolls it. The hoop stays in sight on its stand, so on a phone
// it can cover a call's result. This scrolls the result clear, and worktable.css makes room for it.
import page
import ../state/help_dialog
import ../state/screen

// panel.css, prompt.css, shelves.css and swatch.css become compact at this same width. A style
// sheet can't read a constant, so change them all together.
const phone_or_tablet = "(max-width: 1180px)"

// The size of `News` while it has a result in it, on a phone or a tablet. The hoop makes room only
// for the height. The width is how a turn of the phone is noticed, since the height may stay the
// same.
var result_width = 0.0
var result_height = 0.0

// How often a result has been asked for again, which may change nothing else on the page.
var recalls = 0

pub fn recall_result() { @recalls += 1 }

pub view Worktable(children: view()) {
  // On a phone, the button that begins a game is far down the page.
  task return_to_top {
    run while screen.phase != :lobby

    Window.scroll_to("worktable")
  }

  task measure_result {
    run while screen.has_result

    on_exit(() => @result_height = 0.0)
    if not Window.matches_media(phone_or_tablet) { return }
    await page.watch_rect("#news", box => {
      news = box else return

      // Scrolling can change a measurement by a hair, and that mustn't pull the page back.
      if not news.width.is_near(@result_width, 1.0) { @result_width = news.width }
      if not news.height.is_near(@result_height, 1.0) { @result_height = news.height }
    })
  }

  task show_result {
    run while screen.has_result and not help_dialog.is_open
    restart on @recalls, @result_width, @result_height

    Window.scroll_into_view("news")
  }

  <main id="worktable" class="worktable light" style.--result-height="{@result_height}px">
    children()
  </main>
}

// This holds the hoop.
pub view Stand(children: view()) {
  <div class="stand" class.in-lobby={screen.phase == :lobby}>children()</div>
}

// This holds the scores and the prompt, which is where a result is told.
pub view News(children: view()) {
  <div id="news" class="news">children()</div>
}
