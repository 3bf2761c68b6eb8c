// Says on paper how old the cutting list is. The screen's own warning isn't printed.
import locale
import tab
import ../../share/timber { Beam }
import ../../src/beams
import ./layout

const longest_trusted = 2m

// When each project's list was last known to be current. This outlasts the screen, since Back shows
// the list as it was left.
var current_at = Map<Text, Moment>()

// `shown` are the beams that the list is drawn from.
pub view ListAge(project_id: Text, shown: [Beam]) {
  var now = Clock.now()

  // A list that has only just appeared may be old, since an outage leaves it another screen's
  // beams.
  live known_at = @current_at.get(project_id) else layout.loaded_at

  // The words have to be ready at any moment. Listening for beforeprint wouldn't do, since the
  // Print button's sheet is laid out before the page can be drawn again.
  task keep_time {
    loop {
      @now = Clock.now()
      await sleep(1s)
    }
  }

  // Hearing of no change could mean that the line is dead, so this asks.
  task confirm_list {
    restart on shown, tab.visible, tab.online

    while tab.visible {
      asked_at = Clock.now()
      latest = await Server.beams.list(project_id) catch _ {
        await sleep(3s)
        continue
      }

      if latest == shown { @current_at[project_id] = asked_at } else { Server.refresh() }
      await sleep(30s)
    }
  }

  <p class="list-age">
    "Last known to be current: " <time>{locale.date_time(@known_at)}</time> "."
    if @now - @known_at > longest_trusted {
      <strong>"This list may be out of date. Print a new one before you drill."</strong>
    }
  </p>
}
