// The studio's therapists, with the dialogs that add and edit one.
import avatar { Avatar }
import calls
import editing { Draft }
import widgets/dialog
import ../../share/hours { Weekday, nine_to_five }
import ../../src/therapists { ListedTherapist, Profile }
import ./hours_fields { HoursFields }
import ./layout { Field, SaveOrCancel }

pub view TherapistList(everyone: [ListedTherapist]) {
  var is_adding = false

  <header>
    <hgroup>
      <h2>"Therapists"</h2>
      <p>"Their usual week. You can change a single day on the board."</p>
    </hgroup>
    <button on.click={@is_adding = true}>"Add a therapist"</button>
  </header>
  if everyone.is_empty() {
    <p class="empty">"Add a therapist, and they get a diary on the board."</p>
  }
  <ul class="list therapists">
    for therapist in everyone { <TherapistRow therapist={therapist}/> }
  </ul>
  if @is_adding { <NewTherapist on.close={@is_adding = false}/> }
}

view TherapistRow(therapist: ListedTherapist) {
  live name = therapist.profile.name
  live decision = calls.deciding_on(therapist)
  var is_editing = false

  <li>
    <Avatar name={@name}/>
    <div>{@name} <small>{week_text(therapist.profile)}</small></div>
    <button class="ghost small" aria-label="Edit {@name}" on.click={@is_editing = true}>
      "Edit"
    </button>
    <button
      class="ghost small"
      aria-label="Remove {@name}"
      on.click={
        detail = "Their appointments stay on the board, but they can't take new ones. Any offers to move them end."
        if await dialog.confirm(
          "Remove {@name}?",
          detail: detail,
          accept: "Remove",
          is_destructive: true,
        ) {
          await Server.therapists.remove(@decision.seen)
        }
      }
    >
      "Remove"
    </button>
    if @is_editing {
      <TherapistEditor therapist={therapist} on.close={@is_editing = false}/>
    }
  </li>
}

fn week_text(profile: Profile) -> Text {
  days = Weekday.all.filter(day => profile.weekdays.has(day)).map(day => Text(day.label))
  "{if days.is_empty() { "No usual days" } else { days.join(", ") }} · {profile.hours.text()}"
}

view NewTherapist(on.close) {
  var draft = Draft<Profile>.blank().preset((edit new) => {
    new.weekdays.set([:monday, :tuesday, :wednesday, :thursday, :friday])
    new.hours.set(nine_to_five)
  })

  <dialog.Dialog aria-label="New therapist" on.close={on.close()}>
    <form
      edits={edit @draft}
      key="new"
      on.submit={
        _ = await Server.therapists.add(form)
        on.close()
      }
    >
      <h2>"New therapist"</h2>
      <ProfileFields profile={edit @draft}/>
      <SaveOrCancel on.cancel={on.close()}/>
    </form>
  </dialog.Dialog>
}

view TherapistEditor(therapist: ListedTherapist, on.close) {
  var draft = Draft.of(therapist.profile)

  <dialog.Dialog aria-label="Edit a therapist" on.close={on.close()}>
    <form
      edits={edit @draft}
      key={therapist.id}
      on.submit={
        await Server.therapists.update(therapist.id, form)
        on.close()
      }
    >
      <h2>"{therapist.profile.name}'s usual week"</h2>
      <ProfileFields profile={edit @draft}/>
      <p class="muted">
        "A day keeps its hours while it has an appointment, or if they were saved on the board."
      </p>
      <SaveOrCancel on.cancel={on.close()}/>
    </form>
  </dialog.Dialog>
}

view ProfileFields(edit profile: Draft<Profile>) {
  <Field label="Name" value={edit @profile.name} required autocomplete="off"/>
  <fieldset class="chips">
    <legend>"Works on"</legend>
    for day in Weekday.all {
      <label>
        <input type="checkbox" value={day} checked={edit @profile.weekdays}/>
        {day.label}
      </label>
    }
  </fieldset>
  <HoursFields shift={edit @profile.hours.shift} break_time={edit @profile.hours.break_time}/>
}
