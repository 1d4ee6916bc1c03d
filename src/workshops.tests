import test_tabs { css, open_tab }
import server/scenarios { anonymous }
import ./account { join_by_form, joined }
import ./main { play }

with scenarios

test "a newcomer opens two workshops, and the newest is listed first" with test_tabs {
  play(() => {
    tab = open_tab("/")
    join_by_form(tab, "ann")
    expect tab.is_visible("You aren't in a workshop yet.")
    for name in ["Attic", "Cellar"] {
      tab.type("Workshop name", name)
      tab.click("Open a workshop")
    }

    expect tab.texts(css("main li")) == ["Cellar ann", "Attic ann"]
  })
}

test "a visitor can't open a workshop, and nobody can be in more than twenty" {
  play(() => {
    expect anonymous().send(Server.workshops.open("Attic")) fails e and e.kind is :signed_out
    ann = joined("ann")
    for _ in 0..20 { _ = ann.send(Server.workshops.open("Attic")) }
    expect ann.send(Server.workshops.open("Attic")) fails e
      and e.message == "You're in 20 workshops already. Leave one first."
  })
}
