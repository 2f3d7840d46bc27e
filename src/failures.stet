// Why a path failed. The library's calls fail with an `io.Error`, whose reason the code around them
// can match. Whatever adds to a failure, collects it or reports it takes only a Failure.
import io

// `needs_all_closed` is whether a file stayed because Linux can't say if it has a writer.
pub data Failure { message: Text, needs_all_closed: Bool = false }

pub fn Failure.of(error: io.Error) -> Failure { Failure { message: "{error}" } }

// Adds something that was done before the failure, and that the user has to know.
pub fn Failure.noting(self, done: Str) -> Failure {
  Failure { ..self, message: "{@message}; {done}" }
}

// Does the work, and fails with a Failure in place of any `io.Error`.
pub fn attempt<T>(work: fn() -> T fails io.Error | Failure) -> T fails Failure {
  work() catch io.Error(error) { fail Failure.of(error) }
}

// Tries every entry of a folder, even after one has failed. The first failure stands for them all.
pub fn attempt_each(folder: io.Folder, work: fn(Str) fails io.Error | Failure) {
  var failures = List<Failure>()
  for name in folder.list_names() {
    attempt(() => work(name)) catch failure { failures.push(failure) }
  }

  first = failures.first() else return
  fail Failure { ..first, needs_all_closed: failures.any(failure => failure.needs_all_closed) }
}
