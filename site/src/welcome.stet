// What a visitor sees, at any address that needs an account.
import router
import ./poster { Poster }
import ./rules_screen { Rules }
import ./sign_in { SignInForm }

pub view Welcome() {
  if router.segments() == ["rules"] { <title>"How to play"</title> }
  <main class="flow">
    <div class="board welcome">
      <div class="stack">
        <hgroup>
          <h1>"Fresh Horse, Honest"</h1>
          <p>
            "Race your friends to deliver the mail. Swap horses at the relay posts, where only the last rider knows what you're getting."
          </p>
        </hgroup>
        <Poster/>
      </div>
      <div class="stack">
        if router.segments().first() == "join" {
          <p class="alert">
            "You've been invited to a race. Sign in or create an account to see it."
          </p>
        }
        <SignInForm/>
      </div>
    </div>
    <h2>"How to play"</h2>
    <Rules/>
  </main>
}
