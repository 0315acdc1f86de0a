// The desk's screen for fitting a caller in.
import editing { Draft }
import router
import time
import ../../share/money { Currency }
import ../../src/fitting { Group, Wish }
import ../../src/preferences
import ../../src/therapists { ListedTherapist }
import ./details_fields { TreatmentFields }
import ./layout { Field, Shell }
import ./way_card { WayCard }
import ./way_dialog { Choice, WayDialog }
import ./way_tries { Tries }

// The list doesn't follow changes, so that it holds still while it's read out to the caller.
data Found { wish: Wish, groups: List<Group> }

view FitScreen(day: time.Date) at "/board/fit-in/{day}" in Shell {
  live studio = await Server.preferences.get()
  live team = await Server.therapists.list()
  var draft = Draft<Wish>.blank().preset((edit new) => {
    new.first_day.set(day)
    new.last_day.set(day)
  })

  var found: Found? = none
  var chosen: Choice? = none
  var tries = Tries()

  fn search(wish: Wish) {
    @found = none
    @tries.forget_doubt()
    @found = Found { wish, groups: await Server.fitting.search(wish) }
  }

  action search_again(wish: Wish) {
    restart if running

    await search(wish)
  }

  // The search is cleared first, or the page would warn that it hadn't been saved.
  fn show_board(date: time.Date) {
    @draft = Draft<Wish>.blank()
    router.push("/board?day={date}")
  }

  <title>"Fit someone in"</title>
  <header>
    <hgroup>
      <h1>"Fit someone in"</h1>
      <p>"Nobody is moved until you book the caller."</p>
    </hgroup>
    <button on.click={router.push("/board?day={day}")}>"Back to the board"</button>
  </header>
  <div class="fitting">
    // Each call starts afresh, so nothing is kept from the last.
    <form
      class="card"
      edits={edit @draft}
      key={day}
      data-never-store=""
      on.submit={await search(form)}
    >
      <WishFields wish={edit @draft} team={@team} currency={@studio.currency}/>
      <footer>
        <button class="primary" on.click={@tries.forget_caller()}>"Find times"</button>
      </footer>
    </form>
    if @found is some(found) and @draft.value() == found.wish {
      <Ways found={found} currency={@studio.currency} on.choose={@chosen = value}/>
    }
  </div>
  if @chosen is some(choice) {
    <WayDialog
      choice={choice}
      currency={@studio.currency}
      tries={edit @tries}
      on.show_board={show_board(value)}
      on.close={
        @chosen = none
        if @tries.refusal is not none { search_again(choice.wish) }
        @tries.leave_dialog(value)
      }
    />
  }
}

view WishFields(edit wish: Draft<Wish>, team: [ListedTherapist], currency: Currency) {
  <TreatmentFields
    name={edit @wish.treatment}
    minutes={edit @wish.minutes}
    price={edit @wish.price}
    currency={currency}
  />
  <div class="field-row">
    <Field label="First day" type="date" value={edit @wish.first_day} required/>
    <Field label="Last day" type="date" value={edit @wish.last_day} required/>
  </div>
  <div>
    <div class="field-row">
      <Field label="Earliest start" type="time" value={edit @wish.earliest}/>
      <Field label="Latest start" type="time" value={edit @wish.latest}/>
    </div>
    <small class="muted">"Leave these blank for any time."</small>
  </div>
  <div>
    <label>
      "Therapist"
      <select value={edit @wish.therapist_id}>
        <option value="">"Any"</option>
        for therapist in team {
          <option value={therapist.id}>{therapist.profile.name}</option>
        }
      </select>
    </label>
  </div>
}

// On a phone, taking the focus brings this up from below the form.
view Ways(found: Found, currency: Currency, on.choose: Choice) {
  live starts = found.groups.sum(group => group.ways.size)

  <div class="stack" role="region" aria-label="Ways">
    <h2 tabindex="-1" autofocus>
      if @starts == 0 {
        "There's no way to fit them in"
      } else {
        {@starts.with_noun("start", "starts")}
      }
    </h2>
    if @starts == 0 {
      <p class="empty">
        "Nothing is free then, even with two moves that the price would cover. Try other days, times or therapists."
      </p>
    }
    <div class="way-cards">
      for group in found.groups key group.place {
        <WayCard
          group={group}
          price={found.wish.price}
          currency={currency}
          on.choose={on.choose(Choice { wish: found.wish, group, way: value })}
        />
      }
    </div>
  </div>
}
