// Finds what a group's mailboxes lack on the new system, and copies it there.
import tasks
import ./mailbox { Change, Mailbox, Stage }
import ./new_system { EndedImport, NewSystem, Rejection }
import ./old_system { OldSystem }
import ./ranges { Count }
import ./service { Fault }

// This many failures in a row end a pass, so that a system that's down isn't asked for everything.
const max_failures_in_a_row = 20

pub data Copier { source: OldSystem, target: NewSystem, connections: Count }

data Sides { import_id: Text, on_old: Mailbox, on_new: Mailbox }
data Folder { owner: Text, name: Text }
pub data Job { name: Text, import_id: Text, change: Change }

pub type JobResult =
  | done(change: Change, took: Duration)
  | vanished(name: Text, id: Text)  // the old system couldn't find the message
  | rejected(reason: Text)          // or a call for it failed

// The changes that have failed since the last one that didn't, on all of a pass's connections.
shared port Failures = Streak { add, clear }

type Streak { length: Int = 0 }

fn Streak.add(edit self) -> Int {
  @length += 1
  @length
}

fn Streak.clear(edit self) { @length = 0 }

// The order matters. If another run switches this mailbox, either its last check ends this import,
// or the old side is read after that check, when it's frozen or gone. The other way round, this run
// could write an old listing over mail that's already in use.
fn Copier.read_sides(self, name: Str) -> Sides {
  claim before OldSystem.list(_, listed) { NewSystem.open_import(name: listed) returned _ }
  claim if succeeds {
    last OldSystem.list(name: name) returned listing
      and last NewSystem.open_import(name: name) returned latest
      and identical(result, Sides {
        import_id: latest.id,
        on_old: listing,
        on_new: latest.contents,
      })
  }

  opened = @target.open_import(name)
  on_old = @source.list(name)
  Sides { import_id: opened.id, on_old, on_new: opened.contents }
}

pub fn Copier.survey(self, members: [Text]) -> List<Job> {
  claim if succeeds {
    every job in result { members.has(job.name) }
  }

  claim if succeeds {
    every member in members {
      any Copier.jobs_for(_, name) returned own {
        name == member and every job in own { result.has(job) }
      }
    }
  }

  jobs = tasks.map(members, max_tasks: @connections, name => @jobs_for(name))
  prove every at in 0..members.size {
    any Copier.jobs_for(_, name) returned own { name == members[at] and own == jobs[at] }
  }

  jobs.flat_map(each => each)
}

fn Copier.jobs_for(self, name: Str) -> List<Job> {
  claim if succeeds {
    last Copier.read_sides(name: name) returned seen
      and result.map(job => job.change) == mailbox.changes(seen.on_old, seen.on_new)
      and every job in result { job.name == name and job.import_id == seen.import_id }
  }

  sides = @read_sides(name)
  changes = mailbox.changes(sides.on_old, sides.on_new)
  changes.map(change => Job { name, import_id: sides.import_id, change })
}

// This reads both sides afresh, and takes no earlier write on trust.
pub fn Copier.first_that_differs(self, members: [Text]) -> Text? {
  claim if succeeds and result is none {
    every member in members { Copier.is_identical(name: member) returned true }
  }

  matches = tasks.map(members, max_tasks: @connections, name => @is_identical(name))
  members[try matches.find(false)]
}

fn Copier.is_identical(self, name: Str) -> Bool {
  claim if succeeds and result {
    last OldSystem.list(name: name) returned on_old
      and last NewSystem.open_import(name: name) returned on_new
      and on_old.folders == on_new.contents.folders
      and on_old.messages == on_new.contents.messages
  }

  sides = @read_sides(name)
  sides.on_old == sides.on_new
}

// A message whose folder was rejected has nowhere to go, so its job is left out.
pub fn Copier.work_through(
  self,
  jobs: [Job],
  max_failures: Count = max_failures_in_a_row,
) -> List<JobResult> {
  claim before OldSystem.list(_, name) {
    any job in jobs { job.name == name }
  }

  var results = List<JobResult>(), rejected_folders = Set<Folder>()
  with Failures = Streak {} {
    for stage in Stage.all {
      invariant every each in results {
        if each is :vanished(name, _) {
          any job in jobs { job.name == name }
        }
      }

      due = jobs.filter(job => job.change.stage() == stage and not job.files_into(rejected_folders))
      ended = tasks.map(due, max_tasks: @connections, job => @try_job(job, max_failures))
      prove every at in 0..due.size {
        jobs.has(due[at]) and if ended[at] is :vanished(name, _) { name == due[at].name }
      }

      for at, job in due {
        if job.change is :add_folder(name) and ended[at] is :rejected(_) {
          rejected_folders.add(Folder { owner: job.name, name })
        }
      }

      results.append(ended)
    }
  }

  results.append(@reject_mislaid(results))
  results
}

// A message that has vanished was only deleted if the old system no longer lists it.
fn Copier.reject_mislaid(self, results: [JobResult]) -> List<JobResult> {
  claim before OldSystem.list(_, name) {
    any each in results { each is :vanished(owner, _) and owner == name }
  }

  var vanished = Map<Text, List<Text>>(), mislaid = List<JobResult>()
  for each in results {
    if each is :vanished(name, id) { vanished.get_or_insert(name, []).push(id) }
  }

  for name, ids in vanished {
    listing = @source.list(name)
    for id in ids {
      if not listing.messages.has(id) { continue }
      mislaid.push(:rejected("the old system lists {name}'s message {id} but can't find it"))
    }
  }

  mislaid
}

fn Job.files_into(self, folders: Set<Folder>) -> Bool {
  match @change {
    :copy_message(_, message) | :refile_message(_, message) =>
      folders.has(Folder { owner: @name, name: message.folder })
    else => false
  }
}

// A change whose call fails counts as rejected, unless the other changes would fail too.
fn Copier.try_job(self, job: Job, max_failures: Count) -> JobResult {
  claim if succeeds and result is :vanished(name, _) { name == job.name }

  ended = @carry_out(job) catch e {
    match e {
      EndedImport(refusal) => fail refusal.fault
      Fault(fault) => {
        if tasks.is_canceled() or Failures.add() >= max_failures { fail fault }
        return :rejected(fault.reason)
      }
    }
  }

  Failures.clear()
  ended
}

// One change that the new system rejects doesn't hold up the others.
fn Copier.carry_out(self, job: Job) -> JobResult {
  began = Clock.monotonic()
  var content = List<u8>()
  if job.change is :copy_message(id, message) {
    content = @source.fetch(job.name, id, message.size) else return :vanished(job.name, id)
  }

  @target.write(job.name, job.import_id, job.change, content) catch Rejection(rejection) {
    return :rejected(rejection.reason)
  }

  :done(job.change, Clock.monotonic() - began)
}

pub fn timings(results: [JobResult]) -> List<(Change, Duration)> {
  results.filter_map(each => if each is :done(change, took) { (change, took) } else { none })
}

pub fn rejections(results: [JobResult]) -> Text? {
  reasons = results.filter_map(each => if each is :rejected(reason) { reason } else { none })
  first = try reasons.first()
  if reasons.size == 1 { first } else { "{first} (and {reasons.size - 1} more)" }
}

// Makes one pass, and returns what went wrong, if anything did.
pub fn Copier.preload(self, members: [Text]) -> Text? {
  claim before NewSystem.open_import(_, name) { members.has(name) }
  claim before NewSystem.write(_, name) { members.has(name) }
  claim before OldSystem.list(_, name) { members.has(name) }
  claim before OldSystem.fetch(_, name) { members.has(name) }

  rejections(@work_through(@survey(members))) catch fault { fault.reason }
}
