import widgets/dialog
import ../passage { Passage }
import ../shelf
import ../study { Study }
import ./passage_form { PassageForm }

pub view Editor(id: Str, learning: Study, on.close) {
  live saved = learning.passage.text(learning.passage.whole())

  // Another tab may save while this is open, so his changes are measured from how it began.
  var first_title = learning.title
  var first_text = @saved
  var title = learning.title
  var pasted = @saved
  live is_retitled = @title != @first_title
  live is_rewritten = @pasted != @first_text
  live is_unsaved = @is_retitled or @is_rewritten

  action save(text: Passage) {
    skip if running

    if @is_rewritten and @saved != @first_text {
      is_wanted = await dialog.confirm(
        "Replace the other tab’s text?",
        detail: "The passage has been changed since you began this edit. Saving yours undoes that, and loses your progress with any words that it added.",
        accept: "Replace",
        decline: "Keep editing",
        is_destructive: true,
      )
      if not is_wanted { return }
    }

    shelf.revise(
      id,
      if @is_retitled { some(copy @title) } else { none },
      if @is_rewritten { some(copy text) } else { none },
    )
    await on.close()
  }

  action dismiss() {
    skip if running

    if not @is_unsaved
        or await dialog.confirm(
          "Discard your changes?",
          accept: "Discard",
          decline: "Keep editing",
        ) {
      await on.close()
    }
  }

  <dialog.Dialog class="editor" aria-label="Edit the passage" on.close={dismiss()}>
    <hgroup>
      <h2>"Edit the passage"</h2>
      <p>"The words that you keep stay as faded as they are."</p>
    </hgroup>
    <PassageForm
      title={edit @title}
      pasted={edit @pasted}
      is_unsaved={@is_unsaved}
      action_label="Save"
      on.save={save(value)}
    >
      <button type="button" on.click={dismiss()}>"Cancel"</button>
    </PassageForm>
  </dialog.Dialog>
}
