// Copying mail, and what happens when a change can't be made.
import server/scenarios {
  Behavior, CommandResult, Peers, run_command, set_peer_behavior, start_command, wait,
}
import ../fake_mail { Action, Campus, Mail }
import ../report_reader { mentions }
import ./checks { checked_move, copied_for, freezes_of, heading_of }
import ./scenes { fill_mailbox, on_campus, on_empty_campus }

with scenarios
with Peers = Campus.new()

// ## Copying

test "a second pass copies only what happened since the first" {
  on_campus(() => {
    Peers.act("ann", :file("1", "Drafts"))
    expect run_command("preload") == CommandResult { stdout: "ann, bo: copied\ncy: copied\n" }
    expect Peers.uploads == 6

    Peers.act("ann", :file("1", "Grants"))
    Peers.act("ann", :delete_folder("Drafts"))
    Peers.act("bo", :toggle_read("2"))
    Peers.act("cy", :delete("1"))
    Peers.act("cy", :receive("3", "news".bytes))
    expect run_command("preload").exit_code == 0
    expect ["ann", "bo", "cy"].all(name => Peers.is_copied(name)) and Peers.uploads == 7
  })
}

test "odd names and bytes arrive as they are" {
  on_campus(() => {
    for odd in ["..", "a/b", "50% & more?=#+", "Entwürfe", ""] {
      Peers.hire(odd)
      Peers.act(odd, :receive(odd, [0, 255, 13, 10]))
      Peers.act(odd, :receive("empty", []))
      Peers.act(odd, :file(odd, odd))
    }

    expect run_command("preload").exit_code == 0
    expect Peers.people.keys().all(name => Peers.is_copied(name))
  })
}

test "a rejected message is named, and the rest are still copied" {
  on_campus(() => {
    Peers.act("ann", :receive("1", "a virus".bytes))
    run = run_command("--connections 1 preload")
    expect run.exit_code == 1
    expect run.stdout.starts_with("ann, bo: can't store message 1 for ann on the new system: ")
    expect Peers.people["ann"].on_new.letters.has("2") and Peers.is_copied("bo")
  })
}

test "a rejected folder is named, and the mail in other folders is still copied" {
  on_campus(() => {
    Peers.act("ann", :file("1", "Odd*name"))
    Peers.reject("Odd*name")
    run = run_command("--connections 1 preload")
    expect run.exit_code == 1
    expect run.stdout.starts_with("ann, bo: can't add folder Odd*name for ann on the new system: ")
    expect Peers.people["ann"].on_new.letters.has("2") and Peers.is_copied("bo")
  })
}

test "a message that can't leave its folder is named, and other folders are still removed" {
  on_campus(() => {
    for name in ["ann", "bo"] { Peers.act(name, :file("1", "Drafts")) }
    Peers.act("ann", :file("2", "Drafts"))
    expect run_command("preload").exit_code == 0

    for name in ["ann", "bo"] { Peers.act(name, :delete_folder("Drafts")) }
    Peers.reject("2")
    run = run_command("--connections 1 preload")
    expect run.stdout.starts_with("ann, bo: can't remove message 2 for ann on the new system: ")
    expect run.exit_code == 1 and Peers.is_copied("bo")
  })
}

test "a message that's deleted before it can be read is passed over" {
  on_campus(() => {
    set_peer_behavior("old", Behavior { path: "/message", response: :slow(10s) })
    run = start_command("preload")
    wait(5s)
    for name in ["ann", "bo", "cy"] {
      for id in ["1", "2"] { Peers.act(name, :delete(id)) }
    }

    expect run.wait_for_exit(1m) == 0 and Peers.uploads == 0
  })
}

test "a message that's still listed but can't be found is named, and its group isn't frozen" {
  command = each("preload", "move")
  on_campus(() => {
    Peers.act("bo", :receive("3", "minutes".bytes))
    Peers.mislay("3")
    run = run_command(command)
    expect run.exit_code == 1 and freezes_of("bo") == 0
    expect run.stdout.contains("ann, bo: the old system lists bo's message 3 but can't find it")
  })
}

test "a listing that makes no sense is refused" {
  row = `{"id": "1", "folder": "Inbox", "is_read": false, "size": 1, "sha256": "00"}`
  (body, reason) = each(
    ("\{\"folders\": [\"Inbox\"], \"messages\": [{row}, {row}]}", "two messages have the id"),
    ("\{\"folders\": [], \"messages\": [{row}]}", "is in an unlisted folder"),
  )
  on_campus(() => {
    set_peer_behavior("old", Behavior { path: "/mailbox", body })
    run = run_command("preload")
    expect run.exit_code == 1 and run.stdout.contains(reason) and Peers.uploads == 0
  })
}

test "preload names a group that it leaves out, unless it has switched" {
  on_campus(() => {
    Peers.share("ann", "left2019")
    Peers.hire("di")
    Peers.switch("di")
    expect run_command("preload") == CommandResult {
      exit_code: 1,
      stdout: "ann, bo, left2019: linked to a mailbox that isn't in the directory\ncy: copied\n",
    }
  })
}

// ## Names that aren't text

// Ann has a message in each folder, which is given by its name and its spelling in JSON.
fn hire_with_folders(folders: [(Text, Text)]) {
  for name in ["ann", "bo"] { Peers.hire(name) }
  for at, (folder, spelling) in folders {
    Peers.act("ann", :receive("{at}", "a letter".bytes))
    Peers.act("ann", :file("{at}", folder))
    Peers.spell(folder, spelling)
  }
}

test "a listing with half a surrogate pair is refused, and keeps back only its own group" {
  folders: List<(Text, Text)> =
    each([("Müller", `M\udcfcller`), ("Möller", `M\udcf6ller`)], [("Trips", `Trips \ud83d`)])
  on_empty_campus(() => {
    hire_with_folders(folders)
    reason = "can't list ann on the old system: the listing has half a surrogate pair"
    expect run_command("preload")
      == CommandResult { exit_code: 1, stdout: "ann: {reason}\nbo: copied\n" }

    run = checked_move("move --pause 10ms")
    expect run.exit_code == 1 and Peers.switched() == ["bo"]
    expect heading_of("ann", run.stdout) == "Never caught up"
    expect mentions(run.stdout)["ann"].news == "{reason} (10 passes, 0 freezes)"
    expect Peers.people["ann"].on_new == Mail {}
  })
}

test "folders whose names only look like that are switched" {
  on_empty_campus(() => {
    hire_with_folders([
      ("Trips \u{1f600}", `Trips \ud83d\ude00`),
      ("M\u{fffd}ller", `M\ufffdller`),
      (`a\udcfc`, `a\\udcfc`),
    ])
    expect run_command("move").exit_code == 0 and Peers.is_copied("ann")
  })
}

test "half a surrogate pair in the directory keeps back only its own group" {
  on_campus(() => {
    Peers.hire("Müller")
    Peers.share("cy", "Müller")
    Peers.spell("Müller", `M\udcfcller`)
    expect run_command("move").exit_code == 1 and Peers.switched() == ["ann", "bo"]
  })
}

// What a string in JSON is made of. Two halves in order are an emoji.
table Piece   | spelling: Str | text: Str {
  high_half   | `\ud83d`      | "<high>"
  low_half    | `\uDE00`      | "<low>"
  replacement | `\ufffd`      | "\u{fffd}"
  backslash   | `\\`          | `\`
  letters     | "udcfc"       | "udcfc"
}

type Pieces = List<Piece> where it.size <= 4
type Spot = old_folder | old_message | new_folder | new_message

test "however either side spells a name, its owner switches with exactly that name, or stays" (
  pieces: Pieces,
  spot: Spot,
) {
  name = "a" + pieces.map(piece => piece.text).join("").replace("<high><low>", "\u{1f600}")
  is_text = not name.contains("<")
  on_empty_campus(() => {
    Peers.hire("ann")
    Peers.spell(name, "a" + pieces.map(piece => piece.spelling).join(""))
    action: Action = if spot is :old_folder | :new_folder {
      :file("1", name)
    } else {
      :receive(name, [])
    }

    if spot is :old_folder | :old_message {
      Peers.act("ann", action)
    } else {
      Peers.leave_on_new("ann", action)
    }

    run = checked_move("move --passes 1")
    expect (Peers.switched() == ["ann"]) == is_text and Peers.is_copied("ann") == is_text
    expect is_text or (Peers.freezes.is_empty() and run.stdout.contains("ann: can't list ann "))
  })
}

// ## Changes that can't be made

test "a message that can't be read is named, and all the others are copied" {
  (command, code) = each(("preload", 500), ("move", 500), ("move", 403))
  on_campus(() => {
    fill_mailbox("ann", 200)
    Peers.break_call(:read("5"), code)
    run = run_command(command)
    expect copied_for("ann") == 199
    expect run.exit_code == 1 and run.stdout.contains("ann, bo: can't read ann's message 5: ")
    expect command == "preload" or run.stdout.contains("{code} (10 passes, 0 freezes)")
  })
}

// Each of these is both a message's id and a folder's name.
type Label = a | b | c

table Breakdown | code: Int {
  cut_off       | 0
  forbidden     | 403
  too_many      | 429
  error         | 500
  bad_gateway   | 502
  unavailable   | 503
  gateway_late  | 504
}

// The folder that each label's message is in, if there's such a message.
type Filing = [Label?; 3]

fn replace_mail(name: Str, filing: Filing) {
  for folder in Peers.people[name].on_old.folders.keys() { Peers.act(name, :delete_folder(folder)) }
  for at, id in Label.all {
    folder = filing[at] else continue
    Peers.act(name, :receive(id.name, id.name.bytes))
    Peers.act(name, :file(id.name, folder.name))
  }
}

// Whatever still differs is either stuck itself, or waits for something that is.
fn expect_copied_except(name: Str, stuck: [Text]) {
  on_old = Peers.people[name].on_old
  on_new = Peers.people[name].on_new
  for folder in on_old.folders { expect on_new.folders.has(folder) or stuck.has(folder) }
  for id, letter in on_old.letters {
    expect on_new.letters.get(id) == letter
      or stuck.has(id)
      or not on_new.folders.has(letter.folder)
  }

  for id, _ in on_new.letters { expect on_old.letters.has(id) or stuck.has(id) }
  for folder in on_new.folders.difference(on_old.folders) {
    expect stuck.has(folder) or on_new.letters.any((_, letter) => letter.folder == folder)
  }
}

test "whichever changes are stuck, a pass makes all the others and names a cause" (
  earlier: (Filing, Filing),
  later: (Filing, Filing),
  rejected: Label?,
  mislaid: Label?,
  unreadable: Label?,
  unwritable: Label?,
  how: Breakdown,
) {
  on_campus(() => {
    replace_mail("ann", earlier.0)
    replace_mail("bo", earlier.1)
    expect run_command("preload").exit_code == 0

    replace_mail("ann", later.0)
    replace_mail("bo", later.1)
    if rejected is some(label) { Peers.reject(label.name) }
    if mislaid is some(label) { Peers.mislay(label.name) }
    if unreadable is some(label) { Peers.break_call(:read(label.name), how.code) }
    if unwritable is some(label) { Peers.break_call(:write(label.name), how.code) }
    stuck = [rejected, mislaid, unreadable, unwritable].filter_map(label => "{(try label).name}")
    run = run_command("--connections 1 preload")
    for name in ["ann", "bo"] { expect_copied_except(name, stuck) }
    if Peers.is_copied("ann") and Peers.is_copied("bo") {
      expect run == CommandResult { stdout: "ann, bo: copied\ncy: copied\n" }
    } else {
      expect run.exit_code == 1 and run.stdout.words().any(word => stuck.has(word.trim_suffix(":")))
    }
  })
}

test "20 failures in a row end a pass, and 19 don't" {
  failures = each(19, 20)
  on_campus(() => {
    fill_mailbox("cy", 60)
    for id in 5..5 + failures {
      Peers.break_call(if id % 2 == 0 { :read("{id}") } else { :write("{id}") }, 500)
    }

    run = run_command("--connections 1 preload")
    expect run.exit_code == 1 and run.stdout.contains("cy: can't ")
    expect copied_for("cy") == if failures == 20 { 4 } else { 60 - 19 }
  })
}

test "failures aren't in a row if a change between them is made or rejected" {
  is_rejected = each(false, true)
  on_campus(() => {
    fill_mailbox("cy", 60)
    for id in 11..50 {
      if id != 30 { Peers.break_call(:read("{id}"), 403) }
    }

    if is_rejected { Peers.reject("30") }
    expect run_command("--connections 1 preload").exit_code == 1
    expect copied_for("cy") == if is_rejected { 21 } else { 22 }
  })
}

test "changes that are rejected don't end a pass, however many are in a row" {
  code = each(404, 413, 422)
  on_campus(() => {
    fill_mailbox("ann", 200)
    for id in 5..55 {
      Peers.break_call(if code == 404 { :read("{id}") } else { :write("{id}") }, code)
    }

    expect run_command("preload").exit_code == 1 and copied_for("ann") == 150
  })
}

test "a write to an import that has ended ends the pass" {
  on_campus(() => {
    fill_mailbox("cy", 10)
    Peers.break_call(:write("5"), 409)
    run = run_command("--connections 1 preload")
    expect run.stdout.contains("cy: can't store message 5 ") and copied_for("cy") == 4
  })
}
