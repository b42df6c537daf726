// Which dialog is open. A chain waits behind any of them.
import widgets/dialog

pub var shows_help = false
var is_asking = false

pub live is_open = @shows_help or @is_asking

pub fn open_help() { @shows_help = true }

pub fn close_help() { @shows_help = false }

pub fn confirm(question: Str, accept: Str) -> Bool {
  @is_asking = true
  answer = await dialog.confirm(question, accept: accept)
  @is_asking = false
  answer
}
