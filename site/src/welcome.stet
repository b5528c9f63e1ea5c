// What a visitor sees: what the app is for, beside the sign-in form.
import icons { Icon }
import ./sign_in { SignInForm }

pub view Welcome() {
  <main class="welcome">
    <div class="stack">
      <p class="exit-sign"><Icon name={icons.door_open}/>"Was It Worth Attending"</p>
      <h1>"Leave when your part of the meeting is over."</h1>
      <ol>
        <li>"The chair lists a weekly meeting's standing items."</li>
        <li>"Everyone marks each one as needed, nice to hear or useless."</li>
        <li>"You see when you could leave, and an order that puts the most needed items first."</li>
      </ol>
    </div>
    <SignInForm/>
  </main>
}
