// What an editor does to a survey, by calls to the server. Each function that makes one returns its
// id.
import calls { Edit, Seen }
import server/scenarios { TestClient }
import ../../share/example
import ../../share/plan { PlaceName, Plan }
import ../../share/survey { Heading, Title }
import ../closing
import ../setup
import ../surveys { Start }

// A draft with these names in place of the ones that it starts with.
pub fn draft_with(
  editor: TestClient,
  names: [PlaceName],
  start: Start = :example,
  title: Title = "Millbrook",
) -> Text {
  id = editor.send(Server.surveys.create(start, title))
  for name in editor.send(Server.surveys.get(id)).plan.names {
    editor.send(Server.setup.remove_name(id, name))
  }

  for name in names { editor.send(Server.setup.add_name(id, name)) }
  id
}

pub fn copy_of(editor: TestClient, id: Str, title: Title = "Millbrook 2027") -> Text {
  editor.send(Server.surveys.create(:copy_of(id), title))
}

pub fn open_draft(editor: TestClient, id: Str) {
  editor.send(Server.surveys.open(id, Seen.of(editor.send(Server.surveys.get(id)).plan), none))
}

// Opens a new survey of the example town.
pub fn open_example(
  editor: TestClient,
  closes_at: Moment? = none,
  title: Title = "Millbrook",
) -> Text {
  id = editor.send(Server.surveys.create(:example, title))
  editor.send(Server.surveys.open(id, Seen.of(example.town()), closes_at))
  id
}

// Opens a new survey with any map and names.
pub fn open_plan(editor: TestClient, wanted: Plan) -> Text {
  id = draft_with(editor, wanted.names, start: :blank)
  _ = editor.send(Server.setup.resize(id, Edit.of(Plan {}.grid, wanted.grid)))
  for square, ground in wanted.ground {
    editor.send(Server.setup.paint(id, Set.of([square]), ground))
  }

  for square, landmark in wanted.landmarks {
    _ = editor.send(Server.setup.set_landmark(id, square, Edit.of(none, some(landmark))))
  }

  open_draft(editor, id)
  id
}

pub fn close_now(editor: TestClient, id: Str) {
  editor.send(Server.closing.close(id, Seen.of(editor.send(Server.surveys.get(id)).stage)))
}

pub fn retitle(editor: TestClient, id: Str, title: Title) {
  heading = editor.send(Server.surveys.get(id)).heading
  _ = editor.send(Server.surveys.reword(id, Edit.of(heading, Heading { title })))
}

pub fn delete_now(editor: TestClient, id: Str) {
  editor.send(Server.surveys.delete(Seen.of(editor.send(Server.surveys.get(id)))))
}
