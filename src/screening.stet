// Screens stored files in the background. Until a file's turn comes it's pending, so nothing that
// goes wrong here can let it out.
import cores
import error
import system
import tasks
import server/http
import server/jobs
import server/saved_state { Tx }
import ./screener { Report, Screener }
import ./state { File, Screening, State, database }
import ./storage

// Each job holds a file's id.
data Scans {}

Scans is jobs.Queue {
  name = "scans"
  max_backlog_from_jobs = system.no_limit  // A file has at most one job, so they can't multiply.
}

// Lanes take turns, so that new files don't wait for all the old ones, nor the other way round.
pub type Lane = new_files | old_files

// Queues a file to be screened. It mustn't already have a job.
pub fn queue(edit state: State, edit tx: Tx, id: Str, lane: Lane) {
  if state.files.update(id, file => { file.is_queued = true }) {
    Scans {}.add(edit tx, lane.name, id)
  }
}

// A sweep queues every file whose screening is out of date, a batch at a time. It keeps no place
// of its own, so one sweep does for any number of changes to the rules.
data Sweeps {}
Sweeps is jobs.Queue { name = "sweeps" }

const sweep_owner = "rulebook"
const sweep_batch = 100

// Queuing a file writes its whole row, which can take megabytes if it's full of evidence. So a
// batch also ends at this many pieces and matches, or it could be too large ever to be saved.
const sweep_weight = 10_000

pub fn start_sweep(edit tx: Tx) {
  if Sweeps {}.count_for(tx, sweep_owner) == 0 { Sweeps {}.add(edit tx, sweep_owner, "") }
}

fn sweep(edit state: State, edit tx: Tx) {
  stale = state.files.all_by(it => it.idle).before(state.rules_version).limit(sweep_batch).keys()
  var weight = 0
  for id in stale {
    weight += state.files.read(id, weigh) else panic("a file in the index exists")
    queue(edit state, edit tx, id, :old_files)
    if weight >= sweep_weight { break }
  }

  if not stale.is_empty() { Sweeps {}.add(edit tx, sweep_owner, "") }
}

fn weigh(file: File) -> Int {
  file.content.size + file.findings().sum(finding => 1 + finding.matches.size)
}

pub fn add_jobs(edit router: http.Router<Text>) {
  router.background(() => {
    options = jobs.Options { give_up: :not_ever }
    Sweeps {}.run(
      database,
      :exact,
      _ => {},
      (state, tx, _, _) => sweep(edit state, edit tx),
      options,
    )
  })

  router.background(() => {
    // A file that can't be read is tried for ever, since nothing else would queue it again.
    options = jobs.Options {
      give_up: :not_ever,
      max_concurrent: 8,
      try_timeout: 30m,
      limits: tasks.Limits { cpu: :total(3m) },
    }

    with Compiled = Cache {} { Scans {}.run(database, :exact, screen, save, options) }
  })
}

// The screener for the latest version of the rules that was asked for.
port type Cache { latest: (Int, Frozen<Screener>)? = none }
shared port Compiled = Cache

pub fn Cache.get(self, rules_version: Int) -> Frozen<Screener>? {
  (version, screener) = try @latest
  if version == rules_version { screener } else { none }
}

pub fn Cache.put(edit self, rules_version: Int, screener: Frozen<Screener>) {
  @latest = (rules_version, screener)
}

fn screener_for(state: State) -> Frozen<Screener> {
  if Compiled.get(state.rules_version) is some(cached) { return cached }
  rules = state.rulebook.all().to_list().map(((id, rule)) => (id, rule.looks_for))
  screener = cores.compute(() => Frozen.of(Screener(rules))) else fail interrupted()
  Compiled.put(state.rules_version, screener)
  screener
}

// Returns none if the file has been deleted.
fn screen(job: jobs.Job<Text>) -> Screening? {
  // The rules and their version have to come from one snapshot, which isn't held during the scan.
  (file, rules_version, screener) = {
    state = database.state()
    (try state.files.get(job.value), copy state.rules_version, screener_for(state.value))
  }

  Screening { rules_version, report: read_through(screener.value, file) }
}

const bytes_per_turn = 64 << 10

fn read_through(screener: Screener, file: File) -> Report {
  var progress = screener.start()
  for piece in file.content {
    var reader = storage.vault().open(piece)
    while not reader.is_verified {
      screener.feed(edit progress, reader.next(bytes_per_turn))
      if not tasks.yield_now() { fail interrupted() }
    }
  }

  screener.report(progress, file.name)
}

fn interrupted() -> error.Error { error.other("the screening was interrupted") }

fn save(edit state: State, edit tx: Tx, id: Text, outcome: Screening?) {
  screening = outcome else return
  if screening.rules_version != state.rules_version {
    return queue(edit state, edit tx, id, :old_files)  // The rules changed during the scan.
  }

  _ = state.files.update(id, file => {
    file.screening = screening
    file.is_queued = false
  })
}
