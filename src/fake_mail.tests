// Both mail systems, as API.md describes them. They use none of the program's code.
import codec
import json { Json }
import sha256
import server/scenarios { FakeResponse, PeerRequest, Peers }

data Link is Json { owner: Text, delegate: Text }
data Entry is Json { name: Text, is_switched: Bool }
data Staff is Json { mailboxes: List<Entry>, shares: List<Link> }
data Row is Json { id: Text, folder: Text, is_read: Bool, size: Int, sha256: Text }
data Rows is Json { folders: List<Text>, messages: List<Row> }
data Session is Json { id: Text, mailbox: Rows }

pub data Letter { folder: Text, is_read: Bool, content: List<u8> }
pub data Mail { folders: Set<Text> = Set(), letters: Map<Text, Letter> = Map() }

pub data Person {
  on_old: Mail = Mail {},
  on_new: Mail = Mail {},
  is_switched: Bool = false,
  import_id: Text = "",
}

// What somebody can do with their mail.
pub type Action =
  | receive(id: Text, content: List<u8>)
  | toggle_read(id: Text)
  | file(id: Text, folder: Text)
  | delete(id: Text)
  | delete_folder(folder: Text)

fn Mail.act(edit self, action: Action) {
  match action {
    :receive(id, content) => {
      @folders.add("Inbox")
      @letters[id] = Letter { folder: "Inbox", is_read: false, content }
    }
    :toggle_read(id) => if edit @letters.get(id) is some(letter) {
      letter.is_read = not letter.is_read
    }
    :file(id, folder) => {
      @folders.add(folder)
      if edit @letters.get(id) is some(letter) { letter.folder = folder }
    }
    :delete(id) => _ = @letters.swap_remove(id)
    :delete_folder(folder) => {
      @folders.swap_remove(folder)
      @letters.retain((_, letter) => letter.folder != folder)
    }
  }
}

fn Mail.rows(self) -> Rows {
  messages = @letters.map((id, letter) => Row {
    id,
    folder: letter.folder,
    is_read: letter.is_read,
    size: letter.content.size,
    sha256: codec.hex(sha256.sha256(letter.content)),
  })

  Rows { folders: @folders.keys(), messages }
}

pub shared type Campus {
  pub people: Map<Text, Person> = Map(),
  pub uploads: Int = 0,
  links: List<Link> = [],
  imports: Int = 0,
}

// ## Setting the scene

pub fn Campus.new() -> Campus { Campus {} }

pub fn Campus.hire(edit self, name: Str) { @people[name] = Person {} }

pub fn Campus.share(edit self, owner: Str, delegate: Str) { @links.push(Link { owner, delegate }) }

pub fn Campus.act(edit self, name: Str, action: Action) { @people[name].on_old.act(action) }

pub fn Campus.is_copied(self, name: Str) -> Bool { @people[name].on_new == @people[name].on_old }

// ## Answering calls

pub Campus is Peers {
  fn respond(edit self, request: PeerRequest) -> FakeResponse {
    expect request.header("authorization") == "Bearer {request.peer}-token"
    if request.peer == "old" { @answer_as_old(request) } else { @answer_as_new(request) }
  }
}

fn status(code: Int) -> FakeResponse { FakeResponse { status: code } }

fn Campus.answer_as_old(self, request: PeerRequest) -> FakeResponse {
  match request.route {
    ["GET", "directory"] => {
      mailboxes = @people.map((name, person) => Entry { name, is_switched: person.is_switched })
      FakeResponse { body: json.encode(Staff { mailboxes, shares: @links }) }
    }
    ["GET", "mailbox"] => {
      person = @people.get(request.query["name"]) else return status(404)
      if person.is_switched { return status(410) }
      FakeResponse { body: json.encode(person.on_old.rows()) }
    }
    ["GET", "message"] => {
      person = @people.get(request.query["mailbox"]) else return status(404)
      letter = person.on_old.letters.get(request.query["id"]) else return status(404)
      FakeResponse { binary_body: letter.content }
    }
    else => panic("the old system has no such call")
  }
}

fn Campus.answer_as_new(edit self, request: PeerRequest) -> FakeResponse {
  match request.route {
    ["POST", "imports"] => {
      @imports += 1
      id = "import-{@imports}"
      edit person = @people[request.query["mailbox"]]
      person.import_id = id
      FakeResponse { body: json.encode(Session { id, mailbox: person.on_new.rows() }) }
    }
    [method, "imports", id, kind] => {
      if method == "PUT" and kind == "message" { @uploads += 1 }
      name =
        @people.keys().first_where(each => @people[each].import_id == id) else return status(409)
      status(@people[name].on_new.write("{method} {kind}", request))
    }
    else => panic("the new system has no such call")
  }
}

fn Mail.write(edit self, verb: Str, request: PeerRequest) -> Int {
  query = request.query
  match verb {
    "PUT folder" => _ = @folders.add(query["name"])
    "DELETE folder" => {
      if @letters.any((_, letter) => letter.folder == query["name"]) { return 409 }
      @folders.swap_remove(query["name"])
    }
    "PUT message" | "PATCH message" => {
      expect @folders.has(query["folder"])
      content = if verb == "PATCH message" {
        copy @letters[query["id"]].content
      } else {
        request.binary_body else copy request.body.bytes
      }

      if content.contains("virus") { return 422 }

      is_read = query["is_read"] == "true"
      @letters[query["id"]] = Letter { folder: query["folder"], is_read, content }
    }
    "DELETE message" => _ = @letters.swap_remove(query["id"])
    else => panic("the new system has no such write")
  }

  204
}
