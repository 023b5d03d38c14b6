// What ends a run with exit code 1.
pub data Failure { message: LogLine }
