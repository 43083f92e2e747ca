// The sizes of frames that README.md promises, for claims alone. The code takes its sizes from
// wire.stet, so a slip there can't change both the code and what's claimed of it.

pub const heartbeat_size = 3
pub const echo_size = 3
pub const request_header_size = 5
pub const reply_header_size = 3
pub const try_header_size = 16
pub const job_reply_header_size = 8
