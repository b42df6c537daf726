// Which dialog is open. A chain waits behind any of them.
pub var shows_help = false
pub var is_asking = false

pub live is_open = @shows_help or @is_asking

pub fn open_help() { @shows_help = true }

pub fn close_help() { @shows_help = false }

pub fn open_question() { @is_asking = true }

pub fn close_question() { @is_asking = false }
