// What the desk sets up before it takes bookings.
import ../../src/therapists
import ./layout { Shell }
import ./therapist_list { TherapistList }

view StudioScreen() at "/studio" in Shell {
  live everyone = await Server.therapists.list()

  <title>"Studio"</title>
  <h1>"Studio"</h1>
  <section><TherapistList everyone={@everyone}/></section>
}
