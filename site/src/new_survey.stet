// Starts a draft, and goes to it.
import router
import widgets/dialog { Dialog }
import ../../src/surveys { Start }
import ./layout { DialogButtons, Field }

// With `original_id`, the draft begins with that survey's map and names.
pub view NewSurveyDialog(original_id: Text? = none, on.close) {
  var is_example = false
  live start: Start = match original_id {
    some(id) => :copy_of(id)
    none => if @is_example { :example } else { :blank }
  }

  <Dialog aria-label="New survey" on.close={on.close()}>
    <form
      on.submit={
        id = await Server.surveys.create(@start, form)
        router.push("/surveys/{id}")
      }
    >
      <h2>"New survey"</h2>
      <Field
        label="Title"
        name="title"
        placeholder="The neighborhoods of Millbrook"
        required
        autofocus
      />
      if original_id is none {
        <label>
          <input type="checkbox" checked={edit @is_example}/>"Start from the example town"
        </label>
      } else {
        <p class="muted">"It starts with this survey's map and names, and none of its answers."</p>
      }
      <DialogButtons accept="Create draft" on.cancel={on.close()}/>
    </form>
  </Dialog>
}
