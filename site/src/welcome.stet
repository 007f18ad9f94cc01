// What a visitor sees: the game in three steps, and the way in.
import icons { Icon }
import ./sign_in { SignInForm }

pub view Welcome() {
  <main class="welcome">
    <hgroup>
      <p class="logo"><Icon name={icons.timer}/></p>
      <h1>"I could do it " <em>"faster."</em></h1>
      <p>"Chores, priced by the people who do them. Think a claim is padded? Prove it."</p>
    </hgroup>
    <SignInForm/>
    <HowItWorks/>
  </main>
}

pub view HowItWorks() {
  <ol class="steps">
    <li>
      <strong>"Claim your minutes"</strong>
      "Each week, say how many minutes each of your chores deserves."
    </li>
    <li>
      <strong>"Accept it, or beat it"</strong>
      "Each brother or sister accepts your claim, or challenges it by offering to do the chore for less. It counts once they've all accepted, or if nobody challenges by the end of the next week."
    </li>
    <li>
      <strong>"Take less, or hand it over"</strong>
      "Take their figure, or keep your minutes and pass them the chore at that figure. They can't back out."
    </li>
  </ol>
}
