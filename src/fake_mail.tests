// Both mail systems, as API.md describes them. They use none of the program's code.
import json { Json }
import server/scenarios { FakeResponse, PeerRequest, Peers }

data Link is Json { owner: Text, delegate: Text }
data Entry is Json { name: Text, is_switched: Bool }
data Staff is Json { mailboxes: List<Entry>, shares: List<Link> }

pub data Person { is_switched: Bool = false }

pub shared type Campus { pub people: Map<Text, Person> = Map(), links: List<Link> = [] }

pub fn Campus.new() -> Campus { Campus {} }

pub fn Campus.hire(edit self, name: Str) { @people[name] = Person {} }

pub fn Campus.share(edit self, owner: Str, delegate: Str) { @links.push(Link { owner, delegate }) }

pub Campus is Peers {
  fn respond(edit self, request: PeerRequest) -> FakeResponse {
    expect request.header("authorization") == "Bearer {request.peer}-token"
    @answer_as_old(request)
  }
}

fn Campus.answer_as_old(self, request: PeerRequest) -> FakeResponse {
  match request.route {
    ["GET", "directory"] => {
      mailboxes = @people.map((name, person) => Entry { name, is_switched: person.is_switched })
      FakeResponse { body: json.encode(Staff { mailboxes, shares: @links }) }
    }
    else => panic("the old system has no such call")
  }
}
