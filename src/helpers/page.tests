// Pressing what the page offers, and reading back what it draws.
import test_tabs { BrowserTab, css, wait }
import ./friends { Friends }

// The page drops a press that comes just after another, or just after its button has moved.
pub fn press(tab: BrowserTab, button: Str) {
  wait(1s)
  tab.click(button)
  wait(1s)
}

pub fn sing(tab: BrowserTab, count: Str, dye: Str) {
  for button in [count, dye, "Sing {count} {dye}"[..]] { press(tab, button) }
}

pub fn hand_over(tab: BrowserTab, name: Str) {
  for button in ["Hand over {name}'s seat"[..], "Hand it over"] { press(tab, button) }
}

// What's drawn at each position of a row, as "red", "red wrong" or "red coming", or "" for a gap.
pub fn drawn(tab: BrowserTab, row: Str) -> List<Text> {
  List.filled_by(tab.count(css("{row} > *")), i => {
    cell = css("{row} > :nth-child({i + 1})")
    dye = tab.attribute(cell, "data-dye") else return ""
    look = tab.attribute(cell, "data-look") else ""
    if look == "plain" { dye } else { "{dye} {look}" }
  })
}

// What a rug's screen credits: the caller's seat, and then each loom.
pub fn credits_shown(friends: Friends, reader: Int, round_number: Int = 1) -> List<Text> {
  tab = friends.clients[reader].open_tab("/workshops/{friends.id}/rugs/{round_number}")
  tab.texts(css("hgroup p")) + tab.texts(css(".loom h2"))
}
