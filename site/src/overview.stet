// All of a closed survey's names side by side, as small diagrams and as a table.
import browser
import fields
import icons { Icon }
import extra/data_table
import ../../share/finding { Finding }
import ../../src/surveys { Survey }
import ./diagram { SmallDiagram }
import ./spreadsheet

pub view Overview(survey: Survey, findings: List<Finding>) {
  <div class="stack">
    <ul class="cards">
      for found in findings {
        <li class="card">
          <SmallDiagram town={survey.plan} found={found}/>
          <h3><a href="/surveys/{survey.id}?name={found.name}">{found.name}</a></h3>
          <p>
            <span
              class="badge"
              class.success={found.verdict() is :agreed}
              class.warning={found.verdict() is :rivals}
            >
              {found.verdict().title}
            </span>
          </p>
        </li>
      }
    </ul>
    <Figures findings={findings}/>
    <div class="row downloads no-print">
      <button
        on.click={Files.download(
          File([spreadsheet.counts_csv(survey.plan, findings)], "{survey.heading.title}.csv")
        )}
      >
        <Icon name={icons.download}/>
        "Download the counts (CSV)"
      </button>
      <button
        on.click={Files.download(
          File(
            [spreadsheet.meanings_csv(survey.plan, findings)],
            "{survey.heading.title} meanings.csv",
          )
        )}
      >
        <Icon name={icons.download}/>
        "Download the meanings (CSV)"
      </button>
    </div>
  </div>
}

pub data Row {
  name: Text,
  answered: Int,
  unknown: Int,
  core: Int,
  fringe: Int,
  meanings: Int,
  groups: Int,
}

pub Row is fields.Fields

fn Row.of(found: Finding) -> Row {
  Row {
    name: found.name,
    answered: found.overall.answered,
    unknown: found.unknown,
    core: found.overall.core().size,
    fringe: found.overall.fringe().size,
    meanings: found.meanings.size,
    groups: found.groups.size,
  }
}

view Figures(findings: List<Finding>) {
  live columns = [
    data_table.column("name", "Name"),
    data_table.column("answered", "Drew it"),
    data_table.column("unknown", "Didn't know it"),
    data_table.column("core", "Core squares"),
    data_table.column("fringe", "Fringe squares"),
    data_table.column("meanings", "Meanings"),
    data_table.column("groups", "Groups"),
  ]
  live table = data_table.table(findings.map(it => Row.of(it)), row => row.name, @columns)

  <data_table.Table table={@table} label="Figures for each name"/>
}
