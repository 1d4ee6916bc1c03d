// Asking to host through the page, with a tab for each person.
import test_tabs { BrowserTab, css, wait }
import server/scenarios
import ./main { play }
import ./helpers/friends { gather }
import ./helpers/page { press }
import ./helpers/people { accounts }
import ./helpers/rounds { playing }

with scenarios, test_tabs

pub fn notices(tab: BrowserTab) -> List<Text> { tab.texts(css(".host-requests p")) }

test "everyone sees a request count down during a round, and its asker takes over by a press" {
  play(() => {
    [ann, bo, cy] = playing(["ann", "bo", "cy"]).tabs() else never
    expect notices(ann).is_empty()
    for button in ["People", "Ask to host", "Close"] { press(bo, button) }
    wait(500ms)
    expect notices(ann) == ["bo is asking to host The Attic. You have 1:57 left to answer."]
    expect notices(bo) == ["You're asking to host The Attic. ann has 1:57 left to answer."]
    expect notices(cy) == ["bo is asking to host The Attic. ann has 1:57 left to answer."]
    expect cy.count(css(".host-requests button")) == 0

    wait(1m)
    cy.reload()
    wait(56s)
    expect notices(cy) == ["bo is asking to host The Attic. ann has 0:01 left to answer."]
    expect bo.is_disabled("Take over")
    wait(1s)
    expect notices(ann) == ["bo is asking to host The Attic. They can take over now."]
    expect notices(bo) == ["You're asking to host The Attic. You can take over now."]
    expect ann.is_visible("Call off") and not bo.is_visible("Call off")

    press(bo, "Take over")
    expect bo.is_visible("Call off") and not ann.is_visible("Call off") and notices(cy).is_empty()
    expect bo.count(css(".loom")) == 1 and bo.count(css(".pattern")) == 0
    for button in ["Hand over ann's seat", "Hand it over"] { press(bo, button) }
    expect cy.is_visible("Line 1 of 9 · Apprentice Lark sings")
  })
}

test "a request is withdrawn, answered or granted, and the lobby follows the new host" {
  play(() => {
    [ann, bo, cy] = gather(accounts(["ann", "bo", "cy"])).tabs() else never
    expect not ann.is_visible("Ask to host")
    for asker in [bo, cy] { press(asker, "Ask to host") }
    expect notices(ann).size == 2 and not bo.is_visible("Ask to host")
    press(bo, "Withdraw")
    expect ann.is_visible("Let cy host") and not ann.is_visible("Let bo host")
    wait(10m)
    press(ann, "I'm here")
    expect notices(cy).is_empty()

    press(cy, "Ask to host")
    expect cy.is_disabled("Take over")
    press(ann, "Let cy host")
    expect bo.texts(css(".people .who")) == ["ann", "bo", "cy Host"]
    expect ann.is_visible("Waiting for cy to pick a caller and start a round.")
    expect ann.is_visible("Ask to host") and cy.is_checked("cy calls")
  })
}

test "the time left is right on a device whose clock isn't the server's" {
  play(() => {
    scenarios.move_clock(each(1h, -1h))
    bo = gather(accounts(["ann", "bo"])).tabs()[1]
    press(bo, "Ask to host")
    wait(29500ms)
    expect notices(bo) == ["You're asking to host The Attic. ann has 1:30 left to answer."]
  })
}
