type Person = ann | bo | cy | di | ed | flo

fn directory(shares: [(Person, Person)], switched: [Person] = []) -> Directory {
  Directory {
    mailboxes: Person.all.reversed().map(person => {
      Account { name: person.name, is_switched: switched.has(person) }
    }),
    shares: shares.map(((owner, delegate)) => Share { owner: owner.name, delegate: delegate.name }),
  }
}

// Spreads out from one person, a share at a time.
fn linked_to(person: Person, shares: [(Person, Person)]) -> List<Text> {
  var reached = Set.of([person])
  for _ in Person.all {
    for (owner, delegate) in shares {
      if reached.has(owner) or reached.has(delegate) { reached.extend([owner, delegate]) }
    }
  }

  Person.all.filter(other => reached.has(other)).map(other => "{other.name}")
}

test "everyone is in one group, with just those they're linked to" (
  shares: List<(Person, Person)>,
) {
  found = directory(shares).groups().map(group => group.members)
  expect found.is_sorted()
  for person in Person.all {
    expect found.filter(members => members.has(person.name)) == [linked_to(person, shares)]
  }
}

test "a group stands where its members do" {
  found = directory([(:ann, :bo), (:cy, :di), (:ed, :flo)], switched: [:ann, :bo, :di]).groups()
  expect found.map(group => group.standing) == [:switched, :split, :waiting]
}

test "a share with somebody unknown makes the group incomplete" {
  var listed = directory([])
  listed.shares.push(Share { owner: "ann", delegate: "ghost" })
  expect listed.groups()[0] == Group { members: ["ann", "ghost"], standing: :incomplete }
}

expect Directory { mailboxes: [], shares: [] }.groups().is_empty()
