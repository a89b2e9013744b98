// The list of shows.
import ../../src/account
import ../../src/shows { ListedShow }
import ./layout { MemberLayout }
import ./sample_panel { SamplePanel }
import ./show_forms { NewShowDialog }
import ./show_screen { when_and_where }

view ShowsScreen() at "/shows" in MemberLayout {
  live listed = await Server.shows.list()
  live me = await Server.account.me()
  live coming = @listed.filter(show => not show.is_over)
  live past = @listed.filter(show => show.is_over).reversed()
  var is_adding = false

  <title>"Shows"</title>
  <main class="flow">
    <header>
      <h1>"Shows"</h1>
      if @me.manages_club {
        <button class="primary" on.click={@is_adding = true}>"Add a show"</button>
      }
    </header>
    if @coming.is_empty() {
      <p class="empty">"No show is planned yet."</p>
    } else {
      <ShowList listed={@coming}/>
    }
    if not @past.is_empty() {
      <section><h2>"Past shows"</h2><ShowList listed={@past}/></section>
    }
    if @me.manages_club {
      <SamplePanel show={@listed.first_where(it => it.is_sample)}/>
    }
  </main>
  if @is_adding { <NewShowDialog on.close={@is_adding = false}/> }
}

view ShowList(listed: List<ListedShow>) {
  <ul class="list">
    for show in listed {
      <li>
        <div>
          <a href="/shows/{show.id}">{show.details.name}</a>
          <small>{when_and_where(show.details)}</small>
        </div>
        <span
          class="badge"
          class.success={show.cleared_count == show.module_count and show.module_count > 0}
        >
          if show.module_count == 0 {
            "No modules"
          } else {
            "{show.cleared_count} of {show.module_count} cleared"
          }
        </span>
      </li>
    }
  </ul>
}
