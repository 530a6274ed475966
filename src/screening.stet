// Screens stored files in the background. Until a file's turn comes it's pending, so nothing that
// goes wrong here can let it out.
import cores
import tasks
import server/http
import server/jobs { Queue }
import server/rules
import server/saved_state { Tx }
import ./interruption
import ./queues { DirectScans, FollowUpScans, Lane, Line, Sweeps, sweep_owner }
import ./quota
import ./screener { Finding }
import ./state { File, Screening, State, database }
import ./verdict { Judge, Verdict }

// Queues a file to be screened. It mustn't already have a job.
pub fn queue(edit state: State, edit tx: Tx, id: Str, lane: Lane) {
  claim if succeeds and (old state).files.has(id) { Line.add_job(id: id) returned _ }

  var file = state.files.get(id) else return
  line = Line { lane, sender: state.sender_of(id, file) }
  line.add_job(edit tx, id)
  file.line = line
  file.sweep_rank = quota.count_pieces(state, line.sender)
  state.files.put(id, file)
}

const sweep_batch = 100

// Queuing a file writes its whole row, which can take megabytes if it's full of evidence. So a
// batch also ends at this many pieces, matches and names, or it could be too large ever to be
// saved.
const sweep_weight = 10_000

pub fn start_sweep(edit tx: Tx) {
  if not queues.has_sweep(tx) { Sweeps {}.add(edit tx, sweep_owner, "") }
}

// Opening older data can put files out of date with no change to the rules. Call this before making
// any other change, since `State.rules` refuses them all until those files have a sweep coming.
pub fn sweep_after_upgrade() {
  if not database.state().needs_sweep() { return }
  database.change(rules.no_caller(), (_, tx) => {
    tx.allow_when_full()
    queues.drop_earlier_jobs(edit tx)
    start_sweep(edit tx)
  })
}

fn sweep(edit state: State, edit tx: Tx) {
  stale = state.files
    .all_by(it => it.idle)
    .before(state.rules_version)
    .reversed()
    .limit(sweep_batch)
    .keys()
  var weight = 0
  for id in stale {
    weight += state.files.read(id, weigh) else panic("a file in the index exists")
    queue(edit state, edit tx, id, :follow_up)
    if weight >= sweep_weight { break }
  }

  if not stale.is_empty() { Sweeps {}.add(edit tx, sweep_owner, "") }
}

fn weigh(file: File) -> Int {
  file.content.size
    + file.kept_names.size
    + file.findings().sum(finding => 1 + finding.matches.size + weigh_entries(finding))
}

fn weigh_entries(finding: Finding) -> Int {
  entries = finding.entries else return 0
  entries.sum(entry => entry.path.size + entry.matches.size)
}

pub fn add_jobs(edit router: http.Router<Text>) {
  router.background(() => {
    options = jobs.Options { give_up: :not_ever }
    Sweeps {}.run(
      database,
      :exact,
      _ => {},
      (state, tx, _, _) => sweep(edit state, edit tx),
      options,
    )
  })

  router.background(() => {
    // A file that can't be read is tried for ever, since nothing else would queue it again. One
    // that ran out of time would stay pending too, and the slowest archives take many minutes each.
    // That's also why no sender may have all of a lane's places.
    options = jobs.Options {
      give_up: :not_ever,
      max_concurrent: 8,
      max_concurrent_per_owner: 6,
      try_timeout: 24h,
      limits: tasks.Limits { cpu: :total(3h) },
    }

    with Compiled = Cache {} {
      _ = tasks.all(
        () => DirectScans {}.run(database, :exact, screen, save, options),
        () => FollowUpScans {}.run(database, :exact, screen, save, options),
      )
    }
  })
}

// The judge for the latest version of the rules that was asked for.
port type Cache { latest: (Int, Frozen<Judge>)? = none }
shared port Compiled = Cache

pub fn Cache.get(self, rules_version: Int) -> Frozen<Judge>? {
  (version, judge) = try @latest
  if version == rules_version { judge } else { none }
}

pub fn Cache.put(edit self, rules_version: Int, judge: Frozen<Judge>) {
  @latest = (rules_version, judge)
}

fn judge_for(state: State) -> Frozen<Judge> {
  if Compiled.get(state.rules_version) is some(cached) { return cached }
  rules = state.list_checks()
  judge = cores.compute(() => Frozen.of(Judge(rules))) else fail interruption.error_for("screening")
  Compiled.put(state.rules_version, judge)
  judge
}

// Returns none if the file has been deleted.
fn screen(job: jobs.Job<Text>) -> Verdict? {
  // The snapshot isn't held during the scan.
  (file, judge) = {
    state = database.state()
    (try state.files.get(job.value), judge_for(state.value))
  }

  Verdict(judge, file)
}

fn save(edit state: State, edit tx: Tx, id: Text, outcome: Verdict?) {
  // This job is ending, so a file that's left queued needs another.
  claim if succeeds and state.files.row(id)?.line is not none { queue(id: id) returned _ }

  var file = state.files.get(id) else return
  if outcome is some(found) and found.is_current(state, file) {
    file.screening = Screening { rules_version: state.rules_version, report: found.report }
    file.line = none
    state.files.put(id, file)
  } else {
    queue(edit state, edit tx, id, :follow_up)  // The rules or its extension changed.
  }
}
