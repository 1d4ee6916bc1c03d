import server/scenarios
import ./game
import ./main { play }
import ./round { sample_names, saved_earlier }
import ./workshops
import ./helpers/rounds {
  own_loom, play_line, playing, start_round, three_red, tie_all_red, turn, watched,
}

with scenarios

test "a round is shown to every member once it's finished, and not before" {
  play(() => {
    friends = playing()
    bo = friends.clients[1]
    (looms, hints) = (watched(friends), own_loom(friends, 3).hints)
    expect bo.send(Server.rugs.story(friends.id, 1)) fails e and e.kind is :not_found
    expect bo.send(Server.rugs.gallery(friends.id, none)).rugs.is_empty()

    tie_all_red(friends)
    expect bo.send(Server.game.stage(friends.id)) is :finished
    shown = bo.send(Server.rugs.story(friends.id, 1))
    expect shown.looms.map(it => copy it.pattern) == looms.map(it => copy it.pattern)
    expect shown.looms[2].hints == hints and shown.looms[0].credits[0].player.is_you
    expect shown.summary.score == looms.sum(loom => loom.pattern.count(dye => dye is :red))
    expect shown.summary.out_of == 33
  })
}

test "a finished round takes no more moves, and its rug outlasts the next round" {
  play(() => {
    friends = playing()
    [ann, bo, ..] = friends.clients else never
    for _ in 0..9 {
      play_line(friends, three_red, [:sit_out, :sit_out, :sit_out])
    }

    expect ann.send(Server.game.sing(turn(friends, 10), three_red)) fails e
      and e.message == "That round is finished."
    rug = bo.send(Server.rugs.story(friends.id, 1))
    expect rug.summary.score == 0

    start_round(friends)
    play_line(friends, three_red, [])
    expect bo.send(Server.game.answer(turn(friends, 1), :tie)) fails e
      and e.message == "That round isn't being played any more."
    expect bo.send(Server.rugs.story(friends.id, 1)) == rug
    expect bo.send(Server.rugs.story(friends.id, 2)) fails e and e.kind is :not_found
  })
}

test "the gallery's second page starts where the first ends, and the last out takes it away" {
  play(() => {
    friends = playing()
    for _ in 0..13 {
      tie_all_red(friends)
      start_round(friends)
    }

    ann = friends.clients[0]
    first = ann.send(Server.rugs.gallery(friends.id, none))
    expect first.total == 13
      and first.rugs.map(it => it.round_number) == List.filled_by(12, i => 13 - i)
    second = ann.send(Server.rugs.gallery(friends.id, first.next))
    expect second.rugs.map(it => it.round_number) == [1] and second.next is none

    for member in friends.clients { member.send(Server.workshops.leave(friends.id)) }
    expect ann.send(Server.rugs.gallery(friends.id, none)) fails e and e.kind is :not_found
  })
}

test "a tab from before seats could be taken is sent the first two credits" {
  (round, pip) = (saved_earlier("Sam", 8, 9), Player { name: "Pip", is_apprentice: true })
  [handed_over, untouched] =
    [0, 1].map(it => revealed_loom(round, it, sample_names(), "ann")) else never
  expect handed_over.knotter == Player { name: "Sam" }
    and handed_over.relief == Relief { apprentice: pip, from_line: 9 }
  expect untouched.knotter.name == "Wren" and untouched.relief is none
}
