// The first screen lists the surveys.
import ../../src/surveys
import ./layout { Shell }

view HomeScreen() at "/" in Shell {
  live listed = await Server.surveys.list()

  <h1>"Surveys"</h1>
  if @listed.is_empty() { <p class="empty">"No surveys yet"</p> }
  <ul class="list">
    for listing in @listed key listing.survey.id { <li>{listing.survey.heading.title}</li> }
  </ul>
}
