// What a visitor sees: what the desk is for, and the form to sign in.
import icons { Icon }
import ./sign_in { SignInForm }

pub view Welcome() {
  <main class="welcome">
    <div class="stack">
      <p class="wordmark">
        <span class="logo"><Icon name={icons.bus}/></span>"Unsafe Walk Appeals"
      </p>
      <h1>"Is your child's walk to school safe?"</h1>
      <p class="lead">
        "Children get a school bus when their shortest safe walk is too long, or when there isn't one."
      </p>
      <ol class="how">
        <li><strong>"See the route"</strong>" that the district measured for your child."</li>
        <li><strong>"Challenge a stretch"</strong>" of road that you think is dangerous."</li>
        <li><strong>"The committee rules,"</strong>" and that counts for every child."</li>
      </ol>
    </div>
    <SignInForm/>
  </main>
}
