// The list of shows.
import ../../src/shows
import ./layout { MemberLayout }

view ShowsScreen() at "/" in MemberLayout {
  live listed = await Server.shows.list()

  <title>"Shows"</title>
  <main class="flow">
    <h1>"Shows"</h1>
    <ul class="list">
      for show in @listed {
        <li><a href="/shows/{show.id}">{show.details.name}</a></li>
      }
    </ul>
  </main>
}
