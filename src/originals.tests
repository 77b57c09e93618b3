// A copy names the survey that it was copied from, and is sent that one's cores.
import calls { Edit }
import test_tabs { css }
import server/scenarios { becomes_true, kill, start }
import ../share/example
import ../share/grid { Grid, squares }
import ../share/helpers { drawn }
import ./account { joined, signed_in }
import ./helpers/editors { close_now, copy_of, delete_now, open_draft, open_example, retitle }
import ./helpers/residents { answer }
import ./helpers/screens { copied_from }
import ./main { play }
import ./setup
import ./surveys

with scenarios, test_tabs

test "a copy links to its original at every stage, and the original says nothing of it" {
  play(() => {
    (editor, ann) = (signed_in("admin"), joined("ann"))
    original_id = open_example(editor, title: "Millbrook 2026")
    id = copy_of(editor, original_id)
    expect copied_from(editor.open_tab("/surveys/{id}")) == ["Copied from Millbrook 2026"]
    expect ann.send(Server.originals.get(id)) fails e and e.kind is :not_found

    open_draft(editor, id)
    tab = ann.open_tab("/surveys/{id}")
    expect copied_from(tab) == ["Copied from Millbrook 2026"]
    close_now(editor, id)
    tab.reload()
    tab.click("Millbrook 2026")
    expect tab.address() == "/surveys/{original_id}"
    expect tab.texts(css("h1")) == ["Millbrook 2026"] and copied_from(tab) == []
  })
}

test "a copy of a copy names that one, by its present title, until it's deleted" {
  play(() => {
    editor = signed_in("admin")
    second = copy_of(editor, open_example(editor, title: "Millbrook 2026"))
    third = copy_of(editor, second, "Millbrook 2028")
    retitle(editor, second, "Last year")
    kill()
    start([])
    tab = editor.open_tab("/surveys/{third}")
    expect copied_from(tab) == ["Copied from Last year"]

    delete_now(editor, second)
    expect becomes_true(5s, () => copied_from(tab) == [])
    expect tab.texts(css("h1")) == ["Millbrook 2028"]
  })
}

test "only an editor is told of an original that's still a draft" {
  play(() => {
    (editor, ann) = (signed_in("admin"), joined("ann"))
    draft_id = editor.send(Server.surveys.create(:example, "Redevelopment"))
    id = copy_of(editor, draft_id)
    open_draft(editor, id)
    expect copied_from(editor.open_tab("/surveys/{id}")) == ["Copied from Redevelopment"]
    tab = ann.open_tab("/surveys/{id}")
    expect tab.texts(css("h1")) == ["Millbrook 2027"] and copied_from(tab) == []

    open_draft(editor, draft_id)
    expect becomes_true(5s, () => copied_from(tab) == ["Copied from Redevelopment"])
  })
}

test "a copy has its original's cores only once that has closed, even for an admin" {
  play(() => {
    (admin, ann) = (signed_in("admin"), joined("ann"))
    original_id = open_example(admin)
    id = copy_of(admin, original_id)
    open_draft(admin, id)
    answer(ann, original_id, drawn("C3:D3"), "Riverside")
    answer(ann, id, drawn("A1"), "Riverside")
    close_now(admin, id)
    expect admin.send(Server.originals.cores(id)) == []

    close_now(admin, original_id)
    expect ann.send(Server.originals.cores(id))
      == [EarlierCore { name: "Riverside", squares: squares("C3:D3") }]
    expect ann.send(Server.originals.cores(original_id)) == []
  })
}

test "there are no earlier cores if the grids differ in columns or in rows" {
  play(() => {
    editor = signed_in("admin")
    original_id = open_example(editor)
    answer(editor, original_id, drawn("C3"))
    close_now(editor, original_id)
    id = copy_of(editor, original_id)
    grid_now = Grid { columns: each(9, 10, 11), rows: each(6, 7, 8) }
    _ = editor.send(Server.setup.resize(id, Edit.of(example.town().grid, grid_now)))
    expect editor.send(Server.originals.cores(id)).size
      == if grid_now.columns == 10 and grid_now.rows == 7 { 1 } else { 0 }
  })
}
