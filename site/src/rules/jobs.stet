// The jobs. Their stars are kept on the boxes and things, and so go wherever those do.

// The id of the job that a unit starts with.
pub const first_job = 1
