// Stable views of a request in memory that its sender can still change.

pub module
