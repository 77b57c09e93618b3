// A closed survey, with an overview and a tab for each name.
import widgets/tabs
import widgets/tooltips { Tooltips }
import ../../share/comparison { Comparison, EarlierCore }
import ../../share/finding { Finding }
import ../../share/sheet { Replies }
import ../../src/originals { Original }
import ../../src/results
import ../../src/surveys { Survey }
import ./finding_board { FindingBoard }
import ./overview { Overview }
import ./sketch { squares_of }

pub view SurveyResults(survey: Survey, original: Original?, replies: Replies, edit name: Text) {
  live findings = Server.results.findings(survey.id)
  live cores = Server.originals.cores(survey.id)

  if original is not none and @cores.failure is some(error) {
    <p class="alert danger">
      "This survey couldn't be compared with its original. {error.message}"
    </p>
  }
  if @findings is some(loaded) {
    <ResultTabs
      survey={survey}
      findings={loaded}
      since={original?.title else ""}
      cores={@cores else []}
      replies={replies}
      name={edit @name}
    />
  } else if @findings.failure is some(error) {
    <p class="alert danger">{error.message}</p>
  } else {
    <p class="muted" aria-busy="true">"Counting the squares…"</p>
  }
}

// `since` and `cores` are the original's title and its cores.
view ResultTabs(
  survey: Survey,
  findings: List<Finding>,
  since: Str,
  cores: [EarlierCore],
  replies: Replies,
  edit name: Text,
) {
  live chosen = copy findings.first_where(it => it.name == @name)

  // No name is blank, so a blank stands for the overview.
  live names: List<Text> = [""] + findings.map(it => Text(it.name))

  <tabs.Tabs
    id="results"
    aria-label="Names"
    items={@names}
    selected={Text(@chosen?.name else "")}
    on.select={@name = value}
  >
    view label(item) {
      <span>
        if item.is_empty() { "Overview" } else { {item} }
      </span>
    }
  </tabs.Tabs>
  <tabs.Panel id="results">
    if @chosen is some(found) {
      <FindingBoard
        key={found.name}
        town={survey.plan}
        found={found}
        own={squares_of(replies.get(found.name))}
        since={since}
        compared={Comparison.of(found, cores)}
      />
    } else {
      <Overview survey={survey} findings={findings}/>
    }
  </tabs.Panel>
  <Tooltips/>
}
