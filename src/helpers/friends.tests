// Gathering people in a workshop, and asking who is in it.
import test_tabs { BrowserTab }
import server/scenarios { TestClient }
import ../workshops
import ./people { guest }

// A workshop and its members, in the order that they joined.
pub data Friends { id: Text, code: Text, clients: List<TestClient> }

// The first of these people opens a workshop, and the others join it.
pub fn gather(clients: List<TestClient>, name: Str = "The Attic") -> Friends {
  id = clients[0].send(Server.workshops.open(name))
  code = clients[0].send(Server.workshops.details(id)).code
  for client in clients[1..] { _ = client.send(Server.workshops.join(code)) }
  Friends { id, code, clients }
}

// A new guest joins later, and is added to the end of `friends.clients`.
pub fn arrive(edit friends: Friends, name: Str) -> TestClient {
  client = guest(name)
  _ = client.send(Server.workshops.join(friends.code))
  friends.clients.push(client)
  client
}

pub fn Friends.host(self) -> TestClient {
  for client in @clients {
    reply = client.post_call(Server.workshops.details(@id))
    if reply.status() == 200 and reply.bool_at("you_are_host") { return client }
  }

  panic("a workshop has a host")
}

pub fn Friends.member_id(self, name: Str) -> Text {
  members = @host().send(Server.workshops.details(@id)).members
  copy (members.first_where(member => member.name == name) else panic("not a member")).id
}

pub fn Friends.tabs(self) -> List<BrowserTab> {
  @clients.map(client => client.open_tab("/workshops/{@id}"))
}

pub fn member_names(member: TestClient, id: Str) -> List<Text> {
  member.send(Server.workshops.details(id)).members.map(it => copy it.name)
}
