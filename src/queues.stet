// The queues that screening.stet works through. `State.rules` checks that they leave no file out.
import system
import server/jobs
import server/saved_state { Tx }

// Each job holds a file's id.
pub data Scans {}

pub Scans is jobs.Queue {
  name = "scans"
  max_backlog_from_jobs = system.no_limit  // A file has at most one job, so they can't multiply.
}

// Lanes take turns, so that new files don't wait for all the old ones, nor the other way round.
pub type Lane = new_files | old_files

pub fn count_scans(tx: Tx) -> Int { Lane.all.sum(lane => Scans {}.count_for(tx, lane.name)) }

// A sweep queues every file whose screening is out of date, a batch at a time. It keeps no place
// of its own, so one sweep does for any number of changes to the rules.
pub data Sweeps {}
pub Sweeps is jobs.Queue { name = "sweeps" }

pub const sweep_owner = "rulebook"

pub fn has_sweep(tx: Tx) -> Bool { Sweeps {}.count_for(tx, sweep_owner) > 0 }
