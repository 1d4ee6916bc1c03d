import server/scenarios
import ./game
import ./main { play }
import ./round { sample_names, saved_earlier }
import ./workshops
import ./helpers/friends { arrive, gather }
import ./helpers/people { guests }
import ./helpers/rounds {
  handing_over, own_loom, play_line, playing, start_round, three_red, tie_all_red, turn, watched,
}

with scenarios

test "a round is shown to every member once it's finished, and not before" {
  play(() => {
    friends = playing()
    bo = friends.clients[1]
    (looms, hints) = (watched(friends), own_loom(friends, 3).hints)
    expect bo.send(Server.rugs.story(friends.id, 1)) fails e and e.kind is :not_found
    expect bo.send(Server.rugs.gallery(friends.id, none)).rugs.is_empty()

    tie_all_red(friends)
    expect bo.send(Server.game.stage(friends.id)) is :finished
    shown = bo.send(Server.rugs.story(friends.id, 1))
    expect shown.looms.map(it => copy it.pattern) == looms.map(it => copy it.pattern)
    expect shown.looms[2].hints == hints and shown.looms[0].credits[0].player.is_you
    expect shown.summary.score == looms.sum(loom => loom.pattern.count(dye => dye is :red))
    expect shown.summary.out_of == 33
  })
}

test "a finished round takes no more moves, and its rug outlasts the next round" {
  play(() => {
    friends = playing()
    [ann, bo, ..] = friends.clients else never
    for _ in 0..9 {
      play_line(friends, three_red, [:sit_out, :sit_out, :sit_out])
    }

    expect ann.send(Server.game.sing(turn(friends, 10), three_red)) fails e
      and e.message == "That round is finished."
    rug = bo.send(Server.rugs.story(friends.id, 1))
    expect rug.summary.score == 0

    start_round(friends)
    play_line(friends, three_red, [])
    expect bo.send(Server.game.answer(turn(friends, 1), :tie)) fails e
      and e.message == "That round isn't being played any more."
    expect bo.send(Server.rugs.story(friends.id, 1)) == rug
    expect bo.send(Server.rugs.story(friends.id, 2)) fails e and e.kind is :not_found
  })
}

test "the gallery's second page starts where the first ends, and the last out takes it away" {
  play(() => {
    friends = playing()
    for _ in 0..13 {
      tie_all_red(friends)
      start_round(friends)
    }

    ann = friends.clients[0]
    first = ann.send(Server.rugs.gallery(friends.id, none))
    expect first.total == 13
      and first.rugs.map(it => it.round_number) == List.filled_by(12, i => 13 - i)
    second = ann.send(Server.rugs.gallery(friends.id, first.next))
    expect second.rugs.map(it => it.round_number) == [1] and second.next is none

    for member in friends.clients { member.send(Server.workshops.leave(friends.id)) }
    expect ann.send(Server.rugs.gallery(friends.id, none)) fails e and e.kind is :not_found
  })
}

// ## Older tabs

test "a tab from before seats could be taken is sent the first two credits" {
  (round, pip) = (saved_earlier("Sam", 8, 9), Player { name: "Pip", is_apprentice: true })
  [handed_over, untouched] =
    [0, 1].map(it => revealed_loom(round, it, sample_names(), "ann")) else never
  expect handed_over.knotter == Player { name: "Sam" }
    and handed_over.relief == Relief { apprentice: pip, from_line: 9 }
  expect untouched.knotter?.name == "Wren" and untouched.relief is none
}

test "an older tab is sent a person as the relief, when one took over from an apprentice" {
  play(() => {
    var friends = gather(guests(["Ann"]))
    ann = friends.clients[0]
    ann.send(Server.game.start(friends.id, :apprentice, :doormat))
    bo = arrive(edit friends, "Bo")
    bo.send(Server.game.take_seat(friends.id, 1, :caller))
    ann.send(Server.game.answer(turn(friends, 1), :sit_out))
    bo.send(Server.game.sing(turn(friends, 2), three_red))
    ann.send(Server.game.answer(turn(friends, 2), :sit_out))
    bo.send(handing_over(friends, :caller))
    for line in 3..=9 { ann.send(Server.game.answer(turn(friends, line), :sit_out)) }

    sent = ann.send(Server.rugs.story(friends.id, 1))
    (lark, person) = (Player { name: "Lark", is_apprentice: true }, Player { name: "Bo" })
    expect sent.caller_credits.map(it => (copy it.player, it.from_line))
      == [(lark, 1), (person, 2), (lark, 3)]
    expect sent.caller == lark and sent.caller_relief == Relief { apprentice: person, from_line: 2 }
    expect sent.looms[0].knotter == Player { name: "Ann", is_you: true }
      and sent.looms[0].relief is none
  })
}
