// The queues that screening.stet works through. `State.rules` checks that they leave no file out.
import system
import server/jobs
import server/saved_state { Tx }
import server/store

// A file's lane says what queued it, and nothing about its age. Each lane has a queue of its own,
// so that neither waits for the other. A job holds a file's id. A file has at most one, so they
// can't multiply.
pub type Lane =
  | direct     // the request that sent or renamed it
  | follow_up  // a job: either a sweep, or a scan that was out of date by the time that it ended

// The lanes and their queues are stored under the names that earlier builds gave them.
pub Lane is store.Row {
  direct as "new_files"
  follow_up as "old_files"
}

pub data DirectScans {}

pub DirectScans is jobs.Queue {
  name = "scans"
  max_backlog_from_jobs = system.no_limit
}

pub data FollowUpScans {}

pub FollowUpScans is jobs.Queue {
  name = "rescans"
  max_backlog_from_jobs = system.no_limit
}

// Where a file waits to be screened. Senders take turns in each lane, so that none holds up
// another.
pub data Line { lane: Lane, sender: Text }

pub fn Line.key(self) -> (Text, Text) { (@lane.name, @sender) }

pub fn Line.add_job(self, edit tx: Tx, id: Str) {
  match @lane {
    :direct => DirectScans {}.add(edit tx, @sender, id)
    :follow_up => FollowUpScans {}.add(edit tx, @sender, id)
  }
}

pub fn Line.count_jobs(self, tx: Tx) -> Int {
  match @lane {
    :direct => DirectScans {}.count_for(tx, @sender)
    :follow_up => FollowUpScans {}.count_for(tx, @sender)
  }
}

// Earlier builds had just the first queue, with these two owners. Their files now read as not
// queued.
pub fn drop_earlier_jobs(edit tx: Tx) {
  for owner in ["new_files", "old_files"] { DirectScans {}.remove_for(edit tx, owner) }
}

// A sweep queues every file whose screening is out of date, a batch at a time. It keeps no place
// of its own, so one sweep does for any number of changes to the rules.
pub data Sweeps {}
pub Sweeps is jobs.Queue { name = "sweeps" }

pub const sweep_owner = "rulebook"

pub fn has_sweep(tx: Tx) -> Bool { Sweeps {}.count_for(tx, sweep_owner) > 0 }
