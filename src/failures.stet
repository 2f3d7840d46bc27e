// Why a path failed, where one of the system's errors can't say it.
import io

// `needs_all_closed` is whether a file stayed because Linux can't say if it has a writer.
pub data Failure { message: Text, needs_all_closed: Bool = false }

// Gives one type to either kind of failure. Pass one that was caught as `() => fail e`.
pub fn Failure.from(caught: fn() -> Failure fails io.Error | Failure) -> Failure {
  caught() catch e {
    match e {
      io.Error(error) => Failure { message: "{error}" }
      Failure(failure) => failure
    }
  }
}

// Adds something that was done before the failure, and that the user has to know.
pub fn Failure.noting(self, done: Str) -> Failure {
  Failure { ..self, message: "{@message}; {done}" }
}

// One failure stands for all of those in a folder.
pub fn fail_with_first(failures: [Failure]) {
  first = failures.first() else return
  fail Failure { ..first, needs_all_closed: failures.any(failure => failure.needs_all_closed) }
}
