import widgets/dialog
import ../shelf
import ../study { Study }
import ./passage_form { PassageForm }

pub view Editor(id: Str, learning: Study, on.close) {
  live saved = learning.passage.text(learning.passage.whole())
  var title = learning.title
  var pasted = @saved
  live is_unsaved = @pasted != @saved or @title != learning.title

  action dismiss() {
    skip if running

    if not @is_unsaved
        or await dialog.confirm(
          "Discard your changes?",
          accept: "Discard",
          decline: "Keep editing",
        ) {
      await on.close()
    }
  }

  <dialog.Dialog class="editor" aria-label="Edit the passage" on.close={dismiss()}>
    <hgroup>
      <h2>"Edit the passage"</h2>
      <p>"The words that you keep stay as faded as they are."</p>
    </hgroup>
    <PassageForm
      title={edit @title}
      pasted={edit @pasted}
      is_unsaved={@is_unsaved}
      action_label="Save"
      on.save={
        shelf.revise(id, @title, value)
        on.close()
      }
    >
      <button type="button" on.click={dismiss()}>"Cancel"</button>
    </PassageForm>
  </dialog.Dialog>
}
