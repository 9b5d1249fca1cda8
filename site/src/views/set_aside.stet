// A notice for each saved plan that couldn't be read, until the team discards it.
import browser
import ../store

pub view SetAside() {
  for text in store.set_aside.texts {
    <section class="alert warning set-aside" role="alert">
      <p>
        "A plan that was saved in this browser couldn't be read, and is set aside. "
        "If you downloaded it earlier, open that file."
      </p>
      <button class="small" on.click={Files.download(File([text], "cocoa-plan-unread.json"))}>
        "Download it"
      </button>
      <button class="small" on.click={store.set_aside.discard(text)}>"Discard it"</button>
    </section>
  }
}
