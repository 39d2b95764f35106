// All that a meeting can change, and so all that has to be saved.
import ./closure { Proposal }
import ./limit { Limit }

// The limit has no default, so that it can't be dropped by being forgotten.
pub data Work { proposals: List<Proposal>, limit: Limit? }
