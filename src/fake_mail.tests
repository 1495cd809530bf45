// Both mail systems, as API.md describes them. They use none of the program's code.
import codec
import json { Json }
import sha256
import server/scenarios { FakeResponse, PeerRequest, Peers }

data Link is Json { owner: Text, delegate: Text }
data Entry is Json { name: Text, is_switched: Bool }
data Staff is Json { mailboxes: List<Entry>, shares: List<Link> }
data Row is Json { id: Text, folder: Text, is_read: Bool, size: Int, sha256: Text }
data Rows is Json { folders: List<Text>, messages: List<Row> }
data Session is Json { id: Text, mailbox: Rows }
data FreezeOrder is Json { mailboxes: List<Text>, limit_ms: Int }
data Links is Json { shares: List<Link> }

fn Link.has_any(self, names: Set<Text>) -> Bool { names.has(@owner) or names.has(@delegate) }

pub data Freeze {
  members: List<Text>,
  began: Moment,
  ends: Moment,
  limit: Duration = 0s,
  is_switched: Bool = false,
  leavers: Set<Text> = Set(),  // the departed who had no mailbox in a directory sent during it
}

pub data Letter { folder: Text, is_read: Bool, content: List<u8> }
pub data Mail { folders: Set<Text> = Set(), letters: Map<Text, Letter> = Map() }

pub data Person {
  on_old: Mail = Mail {},
  on_new: Mail = Mail {},
  is_switched: Bool = false,
  has_left: Bool = false,  // the old system no longer has their mailbox
  import_id: Text = "",
}

// What somebody can do with their mail.
pub type Action =
  | receive(id: Text, content: List<u8>)
  | toggle_read(id: Text)
  | file(id: Text, folder: Text)
  | delete(id: Text)
  | delete_folder(folder: Text)

pub fn Mail.act(edit self, action: Action) {
  match action {
    :receive(id, content) => {
      @folders.add("Inbox")
      @letters[id] = Letter { folder: "Inbox", is_read: false, content }
    }
    :toggle_read(id) => if edit @letters.get(id) is some(letter) {
      letter.is_read = not letter.is_read
    }
    :file(id, folder) => {
      @folders.add(folder)
      if edit @letters.get(id) is some(letter) { letter.folder = folder }
    }
    :delete(id) => _ = @letters.swap_remove(id)
    :delete_folder(folder) => {
      @folders.swap_remove(folder)
      @letters.retain((_, letter) => letter.folder != folder)
    }
  }
}

fn Mail.rows(self) -> Rows {
  messages = @letters.map((id, letter) => Row {
    id,
    folder: letter.folder,
    is_read: letter.is_read,
    size: letter.content.size,
    sha256: codec.hex(sha256.sha256(letter.content)),
  })

  Rows { folders: @folders.keys(), messages }
}

// What can happen to the directory.
pub type StaffChange =
  | share(owner: Text, delegate: Text)
  | unshare(owner: Text, delegate: Text)
  | hire(name: Text)
  | leave(name: Text)  // any shares are left behind

fn StaffChange.names(self) -> List<Text> {
  match self {
    :share(owner, delegate) | :unshare(owner, delegate) => [owner, delegate]
    :hire(name) | :leave(name) => [name]
  }
}

// The calls that a test can have fail.
pub type Call =
  | directory
  | list_old(name: Text)
  | list_new(name: Text)
  | read(id: Text)
  | write(subject: Text)  // a message's id or a folder's name

fn call_in(request: PeerRequest) -> Call? {
  match request.route {
    ["GET", "directory"] => :directory
    ["GET", "mailbox"] => :list_old(request.query["name"])
    ["POST", "imports"] => :list_new(request.query["mailbox"])
    ["GET", "message"] => :read(request.query["id"])
    [_, "imports", _, kind] => :write(request.query[if kind == "folder" { "name" } else { "id" }])
    else => none
  }
}

// The other calls name an import or a freeze, which one of these has to have begun.
fn mailboxes_in(request: PeerRequest) -> List<Text> {
  match request.route {
    ["GET", "mailbox"] => [request.query["name"]]
    ["GET", "message"] | ["POST", "imports"] => [request.query["mailbox"]]
    ["PUT", "freezes", _] => freeze_order(request).mailboxes
    else => []
  }
}

fn freeze_order(request: PeerRequest) -> FreezeOrder {
  json.try_decode<FreezeOrder>(request.body) else panic("a malformed freeze")
}

// The worker makes a call this many times before it takes a 5xx, or no answer, for a failure.
pub const tries_per_call = 4

data Breakage { code: Int, times: Int }
data Downtime { peer: Text, after_call: Int, code: Int, timer: Timer }
data Crash { calls_left: Int, timer: Timer }
data Hang { after_call: Int, drops: Bool, timer: Timer }

// Times a spell of trouble, from the first call that meets it.
data Timer { length: Duration, ends: Moment? = none }

fn Timer.start_once(edit self, now: Moment) {
  if @ends is none { @ends = now + @length }
}

// There's none before it has started.
fn Timer.time_left(self, now: Moment) -> Duration { max((@ends else now) - now, 0s) }

// A steady flow of new mail to one person.
data Stream { name: Text, next: Moment, gap: Duration }

pub shared type Campus {
  pub people: Map<Text, Person> = Map(),
  pub calls: Int = 0,
  pub uploads: Int = 0,
  pub listings: List<(Text, Moment)> = [],  // whose import was opened, and when
  pub directories: List<Set<Text>> = [],    // the names in each directory sent, but for leavers
  pub asked_about: Set<Text> = Set(),       // the mailboxes that calls have named, earliest first
  pub freezes: Map<Text, Freeze> = Map(),
  pub clashes: Int = 0,  // writes and freezes that were refused because of other work on a mailbox
  forgets_read_marks: Bool = false,
  rejected: Set<Text> = Set(),
  mislaid: Set<Text> = Set(),
  spellings: Map<Text, Text> = Map(),
  broken: Map<Call, Breakage> = Map(),
  downtime: Downtime? = none,
  crashes: Map<Text, Crash> = Map(),
  hang: Hang? = none,
  upload_ms: Int = 0,
  directory_times: List<Duration> = [],  // the last goes for all later readings
  directory_free_at: Moment = Moment.epoch(),
  last_minute: List<(Text, Action)> = [],  // what people do just before their next freeze
  unanswered: Set<Text> = Set(),
  held_answers: Map<Int, Duration> = Map(),
  streams: List<Stream> = [],
  floods: Map<Text, Duration> = Map(),
  trickles: Map<Text, Int> = Map(),  // how many times each has been listed outside a freeze
  links: List<Link> = [],
  departed: List<Text> = [],
  late_changes: List<(Text, StaffChange)> = [],  // each comes just before that person's next freeze
  timed_changes: List<(Int, StaffChange)> = [],
  imports: Int = 0,
}

// ## Setting the scene

pub fn Campus.new() -> Campus { Campus {} }

// Somebody who comes back has the mail that they left.
pub fn Campus.hire(edit self, name: Str) { @people.get_or_insert(name, Person {}).has_left = false }

pub fn Campus.share(edit self, owner: Str, delegate: Str) { @links.push(Link { owner, delegate }) }

// The workers have been told that these people have left, so a group may switch without them.
pub fn Campus.list_as_departed(edit self, names: [Text]) { @departed = names }

// As if an earlier run had switched them.
pub fn Campus.switch(edit self, name: Str) { @people[name].is_switched = true }

pub fn Campus.change(edit self, change: StaffChange) {
  match change {
    :share(owner, delegate) => @share(owner, delegate)
    :unshare(owner, delegate) => @links.retain(link => link != Link { owner, delegate })
    :hire(name) => @hire(name)
    :leave(name) => if edit @people.get(name) is some(person) { person.has_left = true }
  }
}

pub fn Campus.change_before_freeze(edit self, name: Str, change: StaffChange) {
  @late_changes.push((name, change))
}

// The change comes once this many calls have been answered, and nobody that it involves is frozen.
pub fn Campus.change_after_call(edit self, call: Int, change: StaffChange) {
  @timed_changes.push((call, change))
}

pub fn Campus.cancel_changes(edit self) {
  @late_changes.clear()
  @timed_changes.clear()
}

pub fn Campus.act(edit self, name: Str, action: Action) {
  edit person = @people[name]
  if person.is_switched { person.on_new.act(action) } else { person.on_old.act(action) }
}

// As if an earlier copy had left this there.
pub fn Campus.leave_on_new(edit self, name: Str, action: Action) {
  @people[name].on_new.act(action)
}

pub fn Campus.act_before_freeze(edit self, name: Str, action: Action) {
  @last_minute.push((name, action))
}

pub fn Campus.send_mail_every(edit self, gap: Duration, name: Str, start: Moment) {
  @streams.push(Stream { name, next: start, gap })
}

// Each of their messages takes this long to read, and two more arrive meanwhile.
pub fn Campus.flood(edit self, name: Str, read_time: Duration) { @floods[name] = read_time }

// A message of 2 KB arrives in each of their passes, just after its opening listing.
pub fn Campus.trickle(edit self, name: Str) { @trickles[name] = 0 }

pub fn Campus.forget_read_marks(edit self) { @forgets_read_marks = true }

// The new system rejects every change to the folder with this name, or the message with this id.
pub fn Campus.reject(edit self, subject: Str) { @rejected.add(subject) }

// The old system goes on listing messages with this id, but can't find their bytes.
pub fn Campus.mislay(edit self, id: Str) { @mislaid.add(id) }

// Both systems' JSON has this between the quotes, wherever it would have that text.
pub fn Campus.spell(edit self, text: Str, spelling: Str) { @spellings[text] = spelling }

// The call isn't carried out, and gets this status. With 0, its connection is dropped.
pub fn Campus.break_call(edit self, call: Call, code: Int, times: Int = Int.max_value()) {
  @broken[call] = Breakage { code, times }
}

// Once this many calls have been answered, all of one system's calls break for a time.
pub fn Campus.go_down(edit self, peer: Str, after_call: Int, length: Duration, code: Int) {
  @downtime = Downtime { peer, after_call, code, timer: Timer { length } }
}

// Once the old system has answered this many calls about the mailbox or its freezes, it answers 503
// to those for a time.
pub fn Campus.crash_server(edit self, name: Str, after_calls: Int, length: Duration) {
  @crashes[name] = Crash { calls_left: after_calls, timer: Timer { length } }
}

// From its first PUT after this many calls, the new system holds every call for a time. Then it
// drops those, or answers them.
pub fn Campus.hang_new_system(edit self, after_call: Int, length: Duration, drops: Bool) {
  @hang = Hang { after_call, drops, timer: Timer { length } }
}

// The directory's readings are served one at a time, and take these times in turn.
pub fn Campus.slow_directory(edit self, times: [Duration]) { @directory_times = times }

pub fn Campus.slow_uploads(edit self, time: Duration) { @upload_ms = time.ms() }

// Calls whose path ends in this word are carried out, and then the connection is dropped.
pub fn Campus.lose_answers_to(edit self, word: Str) { @unanswered.add(word) }

// The call with this number, counting from 1, is carried out at once and answered late.
pub fn Campus.hold_answer(edit self, call: Int, time: Duration) { @held_answers[call] = time }

// As if the old system's clock ran ahead of the worker's.
pub fn Campus.expire_freezes(edit self, now: Moment) {
  for _, edit freeze in @freezes { freeze.ends = min(freeze.ends, now) }
}

pub fn Campus.switched(self) -> List<Text> {
  @people.keys().filter(name => @people[name].is_switched)
}

pub fn Campus.is_frozen(self, name: Str, now: Moment) -> Bool {
  @freezes.any((_, freeze) => freeze.members.has(name) and now < freeze.ends)
}

pub fn Campus.is_copied(self, name: Str) -> Bool { @people[name].on_new == @people[name].on_old }

// ## Answering calls

pub Campus is Peers {
  fn respond(edit self, request: PeerRequest) -> FakeResponse {
    expect request.header("authorization") == "Bearer {request.peer}-token"
    @asked_about.extend(mailboxes_in(request))
    @deliver_until(request.at)
    @make_due_changes(request.at)
    held = @time_held(request)
    var response = if held > 0s and @hang?.drops == true {
      status(0)
    } else if @failure_for(request) is some(code) {
      status(code)
    } else if request.peer == "old" {
      @answer_as_old(request)
    } else {
      @answer_as_new(request)
    }

    @calls += 1
    response.delay_ms += held.ms()
    for text, spelling in @spellings {
      response.body = response.body.replace(json.encode(text), "\"{spelling}\"")
    }

    if @held_answers.get(@calls) is some(time) { response.delay_ms = time.ms() }
    if @unanswered.has(request.route[request.route.size - 1]) { status(0) } else { response }
  }
}

fn Campus.time_held(edit self, request: PeerRequest) -> Duration {
  edit hang = @hang else return 0s
  if request.peer != "new" or @calls < hang.after_call { return 0s }
  if request.route[0] == "PUT" { hang.timer.start_once(request.at) }
  hang.timer.time_left(request.at)
}

fn Campus.failure_for(edit self, request: PeerRequest) -> Int? {
  if edit @downtime is some(down) and down.peer == request.peer and down.after_call <= @calls {
    down.timer.start_once(request.at)
    if down.timer.time_left(request.at) > 0s { return down.code }
  }

  if request.peer == "old" and @meets_crash(request) { return 503 }

  edit breakage = @broken.get(try call_in(request)) else return none
  if breakage.times == 0 { return none }
  breakage.times -= 1
  breakage.code
}

fn Campus.meets_crash(edit self, request: PeerRequest) -> Bool {
  var names = mailboxes_in(request)
  if request.route is ["POST", "freezes", id, _] and @freezes.get(id) is some(freeze) {
    names = freeze.members
  }

  for name in names {
    edit crash = @crashes.get(name) else continue
    crash.calls_left -= 1
    if crash.calls_left >= 0 { continue }
    crash.timer.start_once(request.at)
    if crash.timer.time_left(request.at) > 0s { return true }
  }

  false
}

// Mail is held during a freeze, and then goes to whichever system is in charge.
fn Campus.deliver_until(edit self, now: Moment) {
  for at in 0..@streams.size {
    name = @streams[at].name
    while @streams[at].next <= now and not @is_frozen(name, now) {
      @act(name, :receive("{@streams[at].next}", "a steady stream".bytes))
      @streams[at].next += @streams[at].gap
    }
  }
}

fn Campus.trickle_in(edit self, name: Str, now: Moment) {
  if not @trickles.has(name) or @is_frozen(name, now) { return }
  @trickles[name] += 1
  if @trickles[name] % 2 == 1 {
    @act(name, :receive("late {@calls}", List.filled(2048, u8(0))))
  }
}

fn Campus.make_due_changes(edit self, now: Moment) {
  for (call, change) in replace(edit @timed_changes, []) {
    if call <= @calls and not change.names().any(name => @is_frozen(name, now)) {
      @change(change)
    } else {
      @change_after_call(call, change)
    }
  }
}

fn status(code: Int) -> FakeResponse { FakeResponse { status: code } }

fn Campus.answer_as_old(edit self, request: PeerRequest) -> FakeResponse {
  match request.route {
    ["GET", "directory"] => {
      staff = @people.filter((_, person) => not person.has_left)
      mailboxes = staff.map((name, person) => Entry { name, is_switched: person.is_switched })
      var names = Set.of(mailboxes.map(entry => entry.name))
      leavers = Set.of(@departed.filter(name => not staff.has(name)))
      for link in @links {
        if not link.has_any(leavers) { names.extend([link.owner, link.delegate]) }
      }

      @directories.push(names)
      for _, edit freeze in @freezes { freeze.leavers.add_all(leavers) }
      FakeResponse {
        body: json.encode(Staff { mailboxes, shares: @links }),
        delay_ms: @serve_directory(request.at).ms(),
      }
    }
    ["GET", "mailbox"] => {
      person = @people.get(request.query["name"]) else return status(404)
      if person.is_switched { return status(410) }
      if person.has_left { return status(404) }
      response = FakeResponse { body: json.encode(person.on_old.rows()) }
      @trickle_in(request.query["name"], request.at)
      response
    }
    ["GET", "message"] => {
      person = @people.get(request.query["mailbox"]) else return status(404)
      letter = person.on_old.letters.get(request.query["id"]) else return status(404)
      if @mislaid.has(request.query["id"]) { return status(404) }
      var response = FakeResponse { binary_body: letter.content }
      if @floods.get(request.query["mailbox"]) is some(read_time) {
        response.delay_ms = read_time.ms()
        for part in ["a", "b"] {
          @act(request.query["mailbox"], :receive("{@calls}{part}", [0]))
        }
      }

      response
    }
    ["PUT", "freezes", id] => @freeze(id, freeze_order(request), request.at)
    ["POST", "freezes", id, "switch"] => @end_freeze(id, true, request.at)
    ["POST", "freezes", id, "lift"] => @end_freeze(id, false, request.at)
    else => panic("the old system has no such call")
  }
}

// Returns how long the caller has to wait.
fn Campus.serve_directory(edit self, now: Moment) -> Duration {
  time = @directory_times.first() else return 0s
  if @directory_times.size > 1 { _ = @directory_times.remove(0) }
  @directory_free_at = max(@directory_free_at, now) + time
  @directory_free_at - now
}

// Like most mail systems, this one ignores case in a share's names.
fn is_among(name: Str, members: [Text]) -> Bool {
  members.any(member => member.equals_no_case_ascii(name))
}

fn Campus.freeze(edit self, id: Str, order: FreezeOrder, now: Moment) -> FakeResponse {
  members = order.mailboxes
  if not @freezes.has(id) {
    if members.any(name => @people[name].is_switched or @is_frozen(name, now)) {
      @clashes += 1
      return status(409)
    }

    for (name, action) in @last_minute.filter(each => members.has(each.0)) { @act(name, action) }
    @last_minute.retain(each => not members.has(each.0))
    for (_, change) in @late_changes.filter(each => members.has(each.0)) {
      @change_after_call(@calls, change)
    }

    @late_changes.retain(each => not members.has(each.0))
    @make_due_changes(now)
    limit = 1ms * order.limit_ms
    @freezes[id] = Freeze { members, began: now, ends: now + limit, limit }
  }

  if now >= @freezes[id].ends { return status(409) }
  shares = @links.filter(link => is_among(link.owner, members) or is_among(link.delegate, members))
  FakeResponse { body: json.encode(Links { shares }) }
}

fn Campus.end_freeze(edit self, id: Str, wants_switch: Bool, now: Moment) -> FakeResponse {
  edit freeze = @freezes.get_or_insert(id, Freeze { members: [], began: now, ends: now })
  if wants_switch and now < freeze.ends {
    freeze.is_switched = true
    members = freeze.members
    for name in members {
      expect @people[name].on_new == @people[name].on_old  // Rule 1 of NOTES.md
      @people[name].is_switched = true
    }

    for link in @links {
      if link.has_any(freeze.leavers) { continue }
      expect is_among(link.owner, members) == is_among(link.delegate, members)  // Rule 2
    }
  }

  freeze.ends = min(freeze.ends, now)
  FakeResponse { body: json.object().put("is_switched", freeze.is_switched).finish() }
}

fn Campus.answer_as_new(edit self, request: PeerRequest) -> FakeResponse {
  match request.route {
    ["POST", "imports"] => {
      @imports += 1
      @listings.push((request.query["mailbox"], request.at))
      id = "import-{@imports}"
      edit person = @people.get(request.query["mailbox"]) else return status(404)
      person.import_id = id
      FakeResponse { body: json.encode(Session { id, mailbox: person.on_new.rows() }) }
    }
    [method, "imports", id, kind] => {
      is_upload = method == "PUT" and kind == "message"
      if is_upload { @uploads += 1 }
      name = @people.keys().first_where(each => @people[each].import_id == id) else {
        @clashes += 1
        return status(409)
      }

      edit person = @people[name]
      expect not person.is_switched  // Rule 5
      subject = request.query[if kind == "folder" { "name" } else { "id" }]
      if @rejected.has(subject) { return status(422) }

      code = person.on_new.write("{method} {kind}", request)
      if @forgets_read_marks {
        for _, edit letter in person.on_new.letters { letter.is_read = false }
      }

      FakeResponse { status: code, delay_ms: if is_upload { @upload_ms } else { 0 } }
    }
    else => panic("the new system has no such call")
  }
}

fn Mail.write(edit self, verb: Str, request: PeerRequest) -> Int {
  query = request.query
  match verb {
    "PUT folder" => _ = @folders.add(query["name"])
    "DELETE folder" => {
      if @letters.any((_, letter) => letter.folder == query["name"]) { return 409 }
      @folders.swap_remove(query["name"])
    }
    "PUT message" | "PATCH message" => {
      expect @folders.has(query["folder"])
      content = if verb == "PATCH message" {
        copy @letters[query["id"]].content
      } else {
        request.binary_body else copy request.body.bytes
      }

      if content.contains("virus") { return 422 }

      is_read = query["is_read"] == "true"
      @letters[query["id"]] = Letter { folder: query["folder"], is_read, content }
    }
    "DELETE message" => _ = @letters.swap_remove(query["id"])
    else => panic("the new system has no such write")
  }

  204
}
