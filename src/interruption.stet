// Long work lets other tasks run between its steps, and fails if its own task has been stopped.
import error
import tasks

// `work` names it in the log.
pub fn yield_or_fail(work: Literal) {
  if not tasks.yield_now() { fail error_for(work) }
}

pub fn error_for(work: Literal) -> error.Error { error.other("the {work} was interrupted") }
