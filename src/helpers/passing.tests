// Each of the ways in which a seat can pass to an apprentice.
import ../workshops
import ./friends { Friends }
import ./rounds { handing_over }

// Ann calls, and Bo and Cy have the first two looms.
pub type Sitter = Int where 0 <= it < 3
pub const sitters: [Str] = ["Ann", "Bo", "Cy"]

pub type Way = hands_over | is_handed_over | leaves | is_removed | signs_out

pub fn pass_seat(friends: Friends, sitter: Sitter, way: Way) {
  (host, holder) = (friends.host(), friends.clients[sitter])
  hand_over = handing_over(friends, if sitter == 0 { :caller } else { :loom(sitter - 1) })
  match way {
    :hands_over => holder.send(hand_over)
    :is_handed_over => host.send(hand_over)
    :leaves => holder.send(Server.workshops.leave(friends.id))
    :is_removed =>
      host.send(Server.workshops.remove(friends.id, friends.member_id(sitters[sitter])))
    :signs_out => { expect holder.post("/_calls/sign_out", "").status() == 204 }
  }
}
