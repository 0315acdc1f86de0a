// Reading the letters that clients are sent.
import server/scenarios { Checkpoint, checkpoint, set_peer, wait }

// Long enough for a letter to go, if the relay works and it hasn't had to wait before.
pub fn wait_for_mail() { wait(20s) }

// Long enough for one that the relay has turned away, too.
pub fn wait_for_retries() { wait(30m) }

// A checkpoint with no letter still on its way.
pub fn once_mailed() -> Checkpoint {
  wait_for_mail()
  checkpoint()
}

// The relay stays down for half an hour more, and then every letter gets through.
pub fn end_outage() {
  wait(30m)
  set_peer("smtp", :ok)
  wait_for_retries()
}

// The first line of each mail that they've been sent.
pub fn letters_to(name: Str, since: Checkpoint) -> List<Text> {
  wait_for_mail()
  since.outgoing_calls("MAIL {name}@example.com").map(sent => Text(sent.body.lines()[0]))
}

// The subject of each mail that they've been sent, and its text down to the studio's name.
pub fn whole_letters_to(name: Str, since: Checkpoint) -> List<Text> {
  wait_for_mail()
  since.outgoing_calls("MAIL {name}@example.com").map(sent => {
    "{sent.header("subject")}\n{sent.body.lines().join("\n").cut_text("\n\nYour studio").0}"
  })
}

// Their last letter, once all mail is through.
pub fn last_to(name: Str, since: Checkpoint) -> Text {
  wait_for_retries()
  whole_letters_to(name, since).last() else panic("they've had no letter")
}

pub const ten_is_cancelled = "Your appointment at 10:00 on Tuesday 2 March is cancelled"

// The whole of that cancellation, for a client who still has `standing` that day.
pub fn cancelled_but_booked(standing: Str) -> Text {
  """
    You're still booked on Tuesday 2 March, but one appointment is cancelled
    {ten_is_cancelled}.
    That was a separate booking. You're still booked for {standing}.
    """
}
