// Why a path failed, where one of the system's errors can't say it.
import io

// `needs_all_closed` is whether a file stayed because Linux can't say if it has a writer.
pub data Failure { message: Text, needs_all_closed: Bool = false }

// Gives one type to either kind of failure. Pass one that was caught as `() => fail e`.
pub fn Failure.from(caught: fn() -> Failure fails io.Error | Failure) -> Failure {
  caught() catch e {
    match e {
      io.Error(error) => Failure { message: "{error}" }
      Failure(failure) => failure
    }
  }
}
