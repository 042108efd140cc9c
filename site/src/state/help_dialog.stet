// Whether "How to play" is open. Rivals wait while it is.
pub var is_open = false

pub fn open() { @is_open = true }

pub fn close() { @is_open = false }
