// These tests run the real main against two fake mail systems, on a simulated network and clock.
import server/scenarios {
  Behavior, CommandResult, Peers, peer_address, run_command, set_peer, set_peer_behavior,
}
import ./fake_mail { Campus }

with scenarios
with Peers = Campus.new()

// Bo manages Ann's mail, and Cy works alone.
fn on_campus(scene: fn()) {
  for name in ["ann", "bo", "cy"] { Peers.hire(name) }
  Peers.share("ann", "bo")

  variables: [Str] = ["OLD_MAIL_URL={peer_address("old")}", "OLD_MAIL_TOKEN=old-token"]
  scenarios.run(main, autostart: false, settings: variables, scene)
}

// ## Listing the groups

test "groups lists who switches together" {
  on_campus(() => {
    expect run_command("groups")
      == CommandResult { stdout: "ann, bo: on the old system\ncy: on the old system\n" }
  })
}

test "a name can't add a line to the report" {
  on_campus(() => {
    Peers.hire("di: switched\ned")
    expect run_command("groups").stdout.lines().size == 3
  })
}

test "a directory that can't be read is an error" {
  on_campus(() => {
    set_peer("old", each(:down, :status(401), :stall))
    run = run_command("groups")
    expect run.exit_code == 3 and run.stdout == ""
    expect run.stderr.starts_with("mailmove: can't read the directory: ")
  })
}

test "a directory that leaves out the shares isn't taken to have none" {
  on_campus(() => {
    set_peer_behavior("old", Behavior { body: `{"mailboxes": []}` })
    expect run_command("groups").exit_code == 3
  })
}

test "a missing setting is named" {
  scenarios.run(main, autostart: false, () => {
    run = run_command("groups")
    expect run.exit_code == 2 and run.stderr.contains("OLD_MAIL_URL")
  })
}
