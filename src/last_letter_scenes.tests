// What a client is left believing by her last letter about a day.
import server/scenarios { Checkpoint, TestClient, checkpoint, set_peer, wait }
import ./account { joined }
import ./client_mail { whole_letters_to }
import ./fitting { mia_alone, works_only }
import ./main { play }
import ./salon { Salon, accepting, offer_times }

with scenarios

// Mia has Ann at 10:00 and Bo at 11:30, and both have been told. Eve has nobody.
fn mia_and_eve() -> (Salon, Salon) {
  (mia, eve) = (mia_alone(), works_only("Eve", :tuesday, "13:00"))
  mia.book("Ann", "10:00", 30)
  mia.book("Bo", "11:30", 30)
  wait(20s)
  (mia, eve)
}

// Her last letter, once all mail is through.
pub fn last_to(name: Str, since: Checkpoint) -> Text {
  wait(30m)
  whole_letters_to(name, since).last() else panic("they've had no letter")
}

const ten_is_cancelled = "Your appointment at 10:00 on Tuesday 2 March is cancelled"

pub fn still_booked(standing: Str) -> Text {
  """
    You're still booked on Tuesday 2 March, but one appointment is cancelled
    {ten_is_cancelled}.
    That was a separate booking. You're still booked for {standing}.
    """
}

// The relay defers the letter that this change sends.
fn deferred_once(change: fn()) {
  set_peer("smtp", :status(450))
  change()
  wait(5s)
  set_peer("smtp", :ok)
}

test "a cancellation says what's still booked that day, until nothing is" {
  play(() => {
    ((mia, eve), since) = (mia_and_eve(), checkpoint())
    eve.book("Ann", "10:00", 30)
    mia.cancel("Ann")
    expect last_to("ann", since) == still_booked("10:00 with Eve")
    eve.cancel("Ann")
    expect last_to("ann", since) == "{ten_is_cancelled}\n{ten_is_cancelled}."
  })
}

test "a cancellation that's deferred past a move gives the new time" {
  play(() => {
    ((mia, eve), ann, since) = (mia_and_eve(), joined("ann"), checkpoint())
    eve.book("Ann", "10:00", 30)
    wait(20s)
    deferred_once(() => mia.cancel("Ann"))
    offer_times(ann, ["09:00"], 5.00)
    eve.desk.send(accepting(eve.best_move("Ann")))
    expect last_to("ann", since) == still_booked("09:00 with Eve")
  })
}

test "a cancellation that's deferred past a new booking gives that booking" {
  play(() => {
    ((mia, _), since) = (mia_and_eve(), checkpoint())
    deferred_once(() => mia.cancel("Ann"))
    mia.book("Ann", "10:00", 30)
    expect last_to("ann", since) == still_booked("10:00 with Mia")
  })
}

test "a new booking's letter waits for a cancellation that's slow on its way" {
  play(() => {
    ((mia, eve), since) = (mia_and_eve(), checkpoint())
    set_peer("smtp", :slow(30s))
    mia.cancel("Ann")
    wait(1s)
    set_peer("smtp", :ok)
    eve.book("Ann", "10:00", 30)
    eve.book("Cy", "12:00", 30)
    expect whole_letters_to("ann", since).size == 1
    expect since.outgoing_calls("MAIL cy@example.com").size == 1
    expect last_to("ann", since).contains("Half leg with Eve is booked for 10:00")
  })
}
