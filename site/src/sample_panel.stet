// Where a coordinator loads the sample club, and removes it.
import widgets/dialog
import ../../src/sample
import ../../src/shows { ListedShow }
import ./layout { Field }

// `show` is none if the sample's show has been deleted.
pub view SamplePanel(show: ListedShow?) {
  live is_loaded = Server.sample.is_loaded()

  action remove() {
    skip if running

    detail = if show?.details.name is some(name) {
      "{name} and the sample members' accounts will be deleted. Other shows stay as they are."
    } else {
      "The sample members' accounts will be deleted. Your shows stay as they are."
    }

    if await dialog.confirm(
      "Remove the sample club?",
      detail: detail,
      accept: "Remove it",
      is_destructive: true,
    ) {
      await Server.sample.remove()
    }
  }

  <section>
    <h2>"The sample club"</h2>
    if @is_loaded == true {
      <p class="muted">
        "To see it as others do, sign in with the password that you chose, as tess@sample.example (track), walt@sample.example (wiring) or hank@sample.example (an owner). The rest are under People. They can't change any show but the sample."
      </p>
      <div><button on.click={remove()}>"Remove the sample club"</button></div>
    } else if @is_loaded == false {
      <p class="muted">
        "Try the app with nine members, and a show of twelve modules that's halfway through its sign-off."
      </p>
      <form on.submit={_ = await Server.sample.load(form)}>
        <Field
          label="A password for the sample members"
          name="password"
          type="password"
          required
          autocomplete="new-password"
        />
        <div><button>"Load the sample club"</button></div>
      </form>
    }
  </section>
}
