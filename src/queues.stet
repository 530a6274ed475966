// The queues that screening.stet works through. `State.rules` checks that they leave no file out.
import system
import server/jobs
import server/saved_state { Tx }

// Each lane has a queue of its own, so that new files don't wait for all the old ones, nor the
// other way round. A job holds a file's id. A file has at most one, so they can't multiply.
pub type Lane = new_files | old_files

pub data Scans {}

pub Scans is jobs.Queue {
  name = "scans"
  max_backlog_from_jobs = system.no_limit
}

pub data Rescans {}

pub Rescans is jobs.Queue {
  name = "rescans"
  max_backlog_from_jobs = system.no_limit
}

// Where a file waits to be screened. Senders take turns in each lane, so that none holds up
// another.
pub data Line { lane: Lane, sender: Text }

pub fn Line.key(self) -> (Text, Text) { (@lane.name, @sender) }

pub fn Line.add_job(self, edit tx: Tx, id: Str) {
  match @lane {
    :new_files => Scans {}.add(edit tx, @sender, id)
    :old_files => Rescans {}.add(edit tx, @sender, id)
  }
}

pub fn Line.count_jobs(self, tx: Tx) -> Int {
  match @lane {
    :new_files => Scans {}.count_for(tx, @sender)
    :old_files => Rescans {}.count_for(tx, @sender)
  }
}

// Earlier builds had one queue, whose owners were the lanes. Their files now read as not queued.
pub fn drop_earlier_jobs(edit tx: Tx) {
  for lane in Lane.all { Scans {}.remove_for(edit tx, lane.name) }
}

// A sweep queues every file whose screening is out of date, a batch at a time. It keeps no place
// of its own, so one sweep does for any number of changes to the rules.
pub data Sweeps {}
pub Sweeps is jobs.Queue { name = "sweeps" }

pub const sweep_owner = "rulebook"

pub fn has_sweep(tx: Tx) -> Bool { Sweeps {}.count_for(tx, sweep_owner) > 0 }
