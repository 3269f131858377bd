// Tells her when a verdict has split someone who was confirmed on three or more forms.
import ../rules/split { Split }
import ./warnings
import ./work

var unread: Split? = none

pub fn announce(split: Split) { @unread = split }

live message: Text? = match @unread {
  some(split) if split.still_stands(work.people) => split.describe(work.forms)
  else => none
}

// Once the message is dismissed or stops being true, it doesn't come back.
task tell_of_split {
  restart on @message

  await warnings.show_until_stopped(@message)
  @unread = none
}
