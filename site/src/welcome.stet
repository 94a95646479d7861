// What a visitor sees in place of any screen that needs an account.
import icons { Icon }
import ./notation { ReadingView }
import ./sign_in { SignInForm }

pub view Welcome() {
  <main class="welcome">
    <div class="stack">
      <p class="eyebrow"><Icon name={icons.pencil_line}/>"For the song festival's choirs"</p>
      <h1>"Pencil Marks for Every Printing"</h1>
      <p class="muted">
        "Thousands of singers, several printings, one reading. Choose the printing that your choir owns, and see exactly what to pencil in and what to erase."
      </p>
      <div class="example row" aria-hidden="true">
        <ReadingView reading="G4 F4" aspect={:pitch} voice={:alto}/>
        <Icon name={icons.arrow_right}/>
        <span class="pencilled"><ReadingView reading="G4 F♯4" aspect={:pitch} voice={:alto}/></span>
      </div>
    </div>
    <SignInForm/>
  </main>
}
