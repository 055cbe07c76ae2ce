// Why a command that's well formed can't be carried out. Any module may fail with a Refusal, and
// `main` prints its message and exits with 2. So a new one needs only a case and a message here.
import ./units { time_text }

pub type Refusal =
  | too_small
  | no_room_for_link
  | unknown_link(subject: Text?)  // what the message begins with, if it says which link
  | link_name_taken(name: Text)
  | no_room_for_pin
  | unknown_pin
  | pin_name_taken
  | uneven_rows
  | nothing_recorded
  | future_cutoff(seconds: Int)

const no_such_link = "there's no such link"

pub fn Refusal.message(self) -> Text {
  match self {
    :too_small => "that size is too small for blocks of so many steps"
    :no_room_for_link => "a file of this size has no room for another link"
    :unknown_link(none) => no_such_link
    :unknown_link(some(subject)) => "{subject}: {no_such_link}"
    :link_name_taken(name) => "{name}: another link already has that name"
    :no_room_for_pin => "a file of this size has no room for another pin"
    :unknown_pin => "there's no such pin"
    :pin_name_taken => "a different pin already has that name"
    :uneven_rows => "--every has to be a whole number of the file's steps"
    :nothing_recorded => "the link has no history in that period"
    :future_cutoff(seconds) =>
      "--before is {time_text(seconds)}, which is more than ten minutes in the future"
  }
}
