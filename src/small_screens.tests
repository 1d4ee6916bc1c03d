// The caller's screen in a small window, which takes Chromium to lay out.
import test_tabs { BrowserTab, css }
import server/scenarios
import ./hosting
import ./main { play }
import ./helpers/friends { gather }
import ./helpers/page { sing }
import ./helpers/people { guests }
import ./helpers/rounds { board_of, play_line, start_round, three_red }

with scenarios, test_tabs

// Scrolls the first pattern up as far as it stays clear, and says whether all three patterns and
// looms are then in the window, large enough to read, with nothing over them.
fn shows_all_rows(tab: BrowserTab, width: Int, height: Int) -> Bool {
  tab.resize(width, height)
  (first, bars) = (css(".loom:first-child .pattern"), css(".host-requests, .shell > header"))
  for _ in 0..3 {
    top = tab.bounding_boxes(bars).map(bar => bar.y + bar.height).max() else never
    tab.scroll_by(first, 0.0, tab.bounding_box(first).y - max(top, 0.0) - 2.0)
  }

  covers = tab.bounding_boxes(bars) + tab.bounding_boxes(css(".composer"))
  rows = tab.bounding_boxes(css(".looms .knots"))
  rows.size == 6 and not tab.overflows_horizontally(css("html")) and rows.all(row => {
    row.y >= 0.0
      and row.y + row.height <= F64(height)
      and row.height >= 16.0
      and not covers.any(cover => cover.overlaps(row))
  })
}

test "on a sideways phone the caller sees all three patterns and looms, and can sing" {
  set_time_limit(3m)
  play(() => {
    friends = gather(guests())
    start_round(friends, caller: "bo", size: :palace)
    if each(false, true) { friends.clients[2].send(Server.hosting.ask(friends.id)) }
    bo = friends.clients[1].open_tab("/workshops/{friends.id}")
    (width, height) = each((375, 553), (740, 280), (667, 331), (750, 342))
    expect shows_all_rows(bo, width, height)
    sing(bo, "three", "red")
    expect board_of(friends, 0).song == [three_red]
  })
}

// From the smallest phone, either way up, to a laptop, and on each side of where the layout
// changes.
const windows = [
  (320, 480), (320, 568), (360, 640), (375, 400), (375, 553), (390, 664), (412, 780), (480, 280),
  (568, 280), (600, 600), (640, 360), (660, 660), (700, 730), (768, 950), (800, 600), (830, 650),
  (844, 340), (932, 380), (1024, 500), (1024, 650), (1280, 720),
]

test "in any window the caller sees every row at once, whatever else is on the screen" {
  set_time_limit(5m)
  play(() => {
    names = ["A", "B", "C", "D"].map(initial => initial + "W".repeat(29))
    friends = gather(guests(names.map(name => name[..])))
    start_round(friends, caller: names[0], size: :palace)
    play_line(friends, three_red, [:tie, :sit_out, :sit_out])

    // The caller can't answer these requests, since they no longer host.
    if each(false, true) {
      friends.clients[1].send(Server.hosting.ask(friends.id))
      friends.host().send(Server.hosting.let_host(friends.id, friends.member_id(names[1])))
      for asker in [0, 2, 3] { friends.clients[asker].send(Server.hosting.ask(friends.id)) }
    }

    tab = friends.clients[0].open_tab("/workshops/{friends.id}")
    expect windows.filter(((width, height)) => not shows_all_rows(tab, width, height)) == []
  })
}

test "a host who is calling on a sideways phone has a request and every row in view together" {
  play(() => {
    friends = gather(guests())
    start_round(friends, caller: "ann", size: :palace)
    friends.clients[2].send(Server.hosting.ask(friends.id))
    ann = friends.clients[0].open_tab("/workshops/{friends.id}")
    expect shows_all_rows(ann, 740, 280) and ann.bounding_box("I'm here").y >= 0.0
  })
}
