import widgets/dialog
import ../shelf
import ../study { Study }
import ./passage_form { PassageForm }

pub view Editor(id: Str, learning: Study, on.close) {
  live saved = learning.passage.text(learning.passage.whole())
  var title = learning.title
  var pasted = @saved

  action dismiss() {
    skip if running

    is_unchanged = @pasted == @saved and @title == learning.title
    if is_unchanged
        or await dialog.confirm(
          "Discard your changes?",
          accept: "Discard",
          decline: "Keep editing",
        ) {
      await on.close()
    }
  }

  <dialog.Dialog class="editor" aria-label="Edit the passage" on.close={dismiss()}>
    <hgroup>
      <h2>"Edit the passage"</h2>
      <p>"The words that you keep stay as faded as they are."</p>
    </hgroup>
    <PassageForm
      title={edit @title}
      pasted={edit @pasted}
      action_label="Save"
      on.save={
        shelf.revise(id, @title, value)
        on.close()
      }
    >
      <button type="button" on.click={dismiss()}>"Cancel"</button>
    </PassageForm>
  </dialog.Dialog>
}
