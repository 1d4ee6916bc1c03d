// The caller's screen in a small window, which takes Chromium to lay out.
import test_tabs { BrowserTab, css, wait }
import server/scenarios
import ./commissions { guests }
import ./game { board_of, three_red }
import ./hosting
import ./main { play }
import ./round_screens { sing }
import ./workshops { Friends }

with scenarios, test_tabs

// The host starts the widest rug.
fn start_palace(friends: Friends, caller: Str) {
  friends.host().send(Server.game.start(friends.id, :person(friends.member_id(caller)), :palace))
}

// Scrolls the first pattern up as far as it stays clear, and says whether all three patterns and
// looms are then in the window, large enough to read, with nothing over them.
fn shows_all_rows(tab: BrowserTab, width: Int, height: Int) -> Bool {
  tab.resize(width, height)
  (first, bars) = (css(".loom:first-child .pattern"), css(".host-requests, .shell > header"))
  for _ in 0..3 {
    top = tab.bounding_boxes(bars).map(bar => bar.y + bar.height).max() else never
    tab.scroll_by(first, 0.0, tab.bounding_box(first).y - max(top, 0.0) - 2.0)
  }

  covers = tab.bounding_boxes(bars) + tab.bounding_boxes(css(".composer"))
  rows = tab.bounding_boxes(css(".looms .knots"))
  rows.size == 6 and not tab.overflows_horizontally(css("html")) and rows.all(row => {
    row.y >= 0.0
      and row.y + row.height <= F64(height)
      and row.height >= 16.0
      and not covers.any(cover => cover.overlaps(row))
  })
}

test "on a sideways phone the caller sees all three patterns and looms, and can sing" {
  set_time_limit(3m)
  play(() => {
    friends = guests()
    start_palace(friends, "bo")
    if each(false, true) { friends.clients[2].send(Server.hosting.ask(friends.id)) }
    bo = friends.clients[1].open_tab("/workshops/{friends.id}")
    (width, height) = each((375, 553), (740, 280), (667, 331), (750, 342))
    expect shows_all_rows(bo, width, height)
    sing(bo, "three", "red")
    expect board_of(friends, 0).song == [three_red]
  })
}
