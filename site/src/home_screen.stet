// The first screen lists the surveys.
import ../../src/surveys
import ./layout { Shell }

view HomeScreen() at "/" in Shell {
  live listed = await Server.surveys.list()

  <h1>"Surveys"</h1>
  if @listed.is_empty() { <p class="empty">"No surveys yet"</p> }
  <ul class="list">
    for survey in @listed { <li>{survey.heading.title}</li> }
  </ul>
}
