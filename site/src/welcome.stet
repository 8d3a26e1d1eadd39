// What a visitor sees.
import icons { Icon }
import ./sign_in { SignInForm }

pub view Welcome() {
  <main class="welcome">
    <div class="stack">
      <p class="wordmark"><Icon name={icons.stamp}/>"Novelty"</p>
      <p class="pitch">"Claim as much as you can, and no more than is new."</p>
      <p class="muted">
        "A classroom patent office. Write claims, chart them against earlier inventions feature by feature, and examine your classmates' claims while they examine yours."
      </p>
    </div>
    <SignInForm/>
  </main>
}
