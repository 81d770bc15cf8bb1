import ../state/desk
import ../state/keeping
import ./paste_form { PasteForm }

pub view Welcome() {
  <main class="welcome">
    <section>
      <h1>"Hundreds of call notes. " <em>"One clear outline."</em></h1>
      <p class="lead">
        "Drag a few notes under headings of your own. The page learns what each heading sounds "
        "like, suggests homes for the rest, and counts it all up for your monthly report."
      </p>
      <Illustration/>
    </section>
    <section class="start">
      <h2>"Paste this month's notes"</h2>
      if desk.is_unreadable {
        <p class="alert warning">"The work that was saved in this browser couldn't be read."</p>
      }
      <PasteForm><small class="muted">"They never leave this browser."</small></PasteForm>
      <div class="samples row">
        <span class="muted">"No notes to hand?"</span>
        <button on.click={keeping.open_sample(:english)}>"Try a sample month"</button>
        <button on.click={keeping.open_sample(:japanese)}>"Try one in Japanese"</button>
      </div>
    </section>
  </main>
}

view Illustration() {
  <div class="illustration" aria-hidden="true">
    <div class="slip tint-0">
      <p><mark>"Battery"</mark> " is " <mark>"flat"</mark> " by lunchtime."</p>
      <span class="tag">"Battery › Drains quickly"</span>
    </div>
    <div class="slip tint-1">
      <p>"Keeps " <mark>"disconnecting"</mark> " all evening."</p>
      <span class="tag">"Connection"</span>
      <small class="muted">"Too close to call: Bluetooth or Wi-Fi"</small>
    </div>
    <div class="slip tint-2">
      <p>"A " <mark>"crack"</mark> " appeared under the " <mark>"glass"</mark> "."</p>
      <span class="tag">"Screen"</span>
    </div>
  </div>
}
