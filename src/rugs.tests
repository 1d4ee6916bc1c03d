import server/scenarios
import ./game { own_loom, play_line, playing, three_red, turn, watched }
import ./main { play }
import ./round { played, sample_names }
import ./workshops { Friends }

with scenarios

// Each knotter ties three red four times, which fills a doormat's rows.
pub fn tie_all_red(friends: Friends) {
  for _ in 0..4 { play_line(friends, three_red, [:tie, :tie, :tie]) }
}

pub fn start_again(friends: Friends, caller: Str = "ann") {
  friends.clients[0].send(
    Server.game.start(friends.id, :person(friends.member_id(caller)), :doormat)
  )
}

test "a round is shown to every member once it's finished, and not before" {
  play(() => {
    friends = playing()
    bo = friends.clients[1]
    (looms, hints) = (watched(friends), own_loom(friends, 3).hints)
    expect bo.send(Server.rugs.story(friends.id, 1)) fails e and e.kind is :not_found
    expect bo.send(Server.rugs.gallery(friends.id, none)).rugs.is_empty()

    tie_all_red(friends)
    expect bo.send(Server.game.stage(friends.id)) is :finished
    shown = bo.send(Server.rugs.story(friends.id, 1))
    expect shown.looms.map(it => copy it.pattern) == looms.map(it => copy it.pattern)
    expect shown.looms[2].hints == hints and shown.looms[0].credits[0].player.is_you
    expect shown.summary.score == looms.sum(loom => loom.pattern.count(dye => dye is :red))
    expect shown.summary.out_of == 33
  })
}

test "a finished round takes no more moves, and its rug outlasts the next round" {
  play(() => {
    friends = playing()
    [ann, bo, ..] = friends.clients else never
    for _ in 0..9 {
      play_line(friends, three_red, [:sit_out, :sit_out, :sit_out])
    }

    expect ann.send(Server.game.sing(turn(friends, 10), three_red)) fails e
      and e.message == "That round is finished."
    rug = bo.send(Server.rugs.story(friends.id, 1))
    expect rug.summary.score == 0

    start_again(friends)
    play_line(friends, three_red, [])
    expect bo.send(Server.game.answer(turn(friends, 1), :tie)) fails e
      and e.message == "That round isn't being played any more."
    expect bo.send(Server.rugs.story(friends.id, 1)) == rug
    expect bo.send(Server.rugs.story(friends.id, 2)) fails e and e.kind is :not_found
  })
}

test "the gallery's second page starts where the first ends, and the last out takes it away" {
  play(() => {
    friends = playing()
    for _ in 0..13 {
      tie_all_red(friends)
      start_again(friends)
    }

    ann = friends.clients[0]
    first = ann.send(Server.rugs.gallery(friends.id, none))
    expect first.total == 13
      and first.rugs.map(it => it.round_number) == List.filled_by(12, i => 13 - i)
    second = ann.send(Server.rugs.gallery(friends.id, first.next))
    expect second.rugs.map(it => it.round_number) == [1] and second.next is none

    for member in friends.clients { member.send(Server.workshops.leave(friends.id)) }
    expect ann.send(Server.rugs.gallery(friends.id, none)) fails e and e.kind is :not_found
  })
}

// ## Credits

// Bo has the first loom and answers line 1. Then `pass` has its way, and that loom answers line 2.
fn credits_after(names: MemberNames, pass: fn(edit Round)) -> List<Credit> {
  var round = played("3r:tt-")
  pass(edit round)
  round.sing(2, three_red)
  round.answer(0, 2, :tie)
  credits_at(round, :loom(0), names, "ann")
}

fn person(name: Str, from_line: Int) -> Credit { Credit { player: Player { name }, from_line } }

test "a run of moves is one credit, though its player came back under another name" {
  credits = credits_after(Map.of(["bo"], id => (Text(id), Text("bo (2)"))), round => {
    round.hand_to_apprentice(:loom(0), sample_names())
    round.take_seat(:loom(0), "bo")
  })

  expect credits == [person("bo", 1)]
}

test "two people who had the same name are two credits" {
  credits = credits_after(Map.of(["ed"], id => (Text(id), Text("bo"))), round => {
    round.hand_to_apprentice(:loom(0), sample_names())
    round.take_seat(:loom(0), "ed")
  })

  expect credits == [person("bo", 1), person("bo", 2)]
}

test "a tab from before seats could be taken is sent the first two credits" {
  credits = credits_after(sample_names(), it => it.hand_to_apprentice(:loom(0), sample_names()))
  pip = Player { name: "Pip", is_apprentice: true }
  expect first_two(credits) == (Player { name: "bo" }, Relief { apprentice: pip, from_line: 2 })
  expect first_two(credits[..1]) == (Player { name: "bo" }, none)
}
