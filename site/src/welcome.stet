// What a visitor sees: what the app is for, and the form to sign in.
import ./sign_in { SignInForm }

const hairpins =
  "M0 292 L250 262 Q290 254 250 246 L170 232 Q140 224 175 216 L320 196 Q350 188 322 181"

pub view Welcome() {
  <main class="welcome">
    <section>
      <hgroup>
        <h1>"Clearing the Pass"</h1>
        <p>"Hand in the day's markers, and get credit for every meter that was really blocked."</p>
      </hgroup>
      <svg viewBox="0 0 600 300" preserveAspectRatio="xMidYMax slice" aria-hidden="true">
        <path
          class="far-range"
          d="M0 170 70 95 115 140 190 50 260 130 420 110 500 30 600 140V300H0Z"
        />
        <path class="ground" d="M0 250 120 200 230 110 300 135 380 60 470 150 600 210V300H0Z"/>
        <path
          class="snowfield"
          d="M157 170 230 110 300 135 380 60 470 150 530 178 450 172 400 200 340 178 270 190 215 165Z"
        />
        <path class="road" d={hairpins}/>
        <path class="center-line" d={hairpins}/>
        <path class="snow" d="M322 181 L268 168 Q245 160 272 153 L330 138"/>
      </svg>
    </section>
    <SignInForm/>
  </main>
}
