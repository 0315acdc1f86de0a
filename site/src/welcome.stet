// What a visitor sees: the idea, and the form to sign in or join.
import icons { Icon }
import ./sign_in { SignInForm }

pub view Welcome() {
  <main class="welcome">
    <div class="pitch">
      <p class="name"><Icon name={icons.fold_vertical}/>"Move Me for a Discount"</p>
      <h1>"Not fussy about the time? " <em>"Pay less for your wax."</em></h1>
      <ol>
        <li>"Sign in with the email address that you booked with."</li>
        <li>"Pick the other times that you could manage, and name your discount."</li>
        <li>"If we move you, we'll email you, and the discount is yours."</li>
      </ol>
      <Illustration/>
    </div>
    <SignInForm/>
  </main>
}

view Illustration() {
  <div
    class="illustration"
    role="img"
    aria-label="Moving one appointment joins two short gaps into a long one"
  >
    <div>
      <span class="booked"></span>
      <span class="gap"></span>
      <span class="you">"You"</span>
      <span class="gap"></span>
      <span class="booked"></span>
    </div>
    <Icon name={icons.arrow_down}/>
    <div>
      <span class="booked"></span>
      <span class="you">"You, for less"</span>
      <span class="gap joined">"Room for one more"</span>
      <span class="booked"></span>
    </div>
  </div>
}
