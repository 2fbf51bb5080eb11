import router
import ../samples { Sample }
import ../shelf
import ./fade_demo { FadeDemo }
import ./passage_form { PassageForm }
import ./saved_passages { SavedPassages }

pub view Home(is_passage_missing: Bool) {
  <title>"A Passage by Heart"</title>
  <main>
    if is_passage_missing {
      <p class="alert warning" role="alert">"That passage isn’t saved in this browser."</p>
    }
    <div class="welcome">
      <header>
        <h1>"A Passage " <em>"by Heart"</em></h1>
        <p class="pitch">
          "Type the missing words as your speech fades away, each at its own pace. "
          "Then recite it, mend the places where you jump to the wrong line, "
          "and stand up with one small card."
        </p>
        <FadeDemo/>
      </header>
      <div class="stack">
        if not shelf.studies.is_empty() { <SavedPassages/> }
        <NewPassage/>
      </div>
    </div>
  </main>
}

view NewPassage() {
  var title = ""
  var pasted = ""
  live has_own_text = not @pasted.is_blank() and not Sample.all.any(it => it.body == @pasted)

  <section class="paper stack" aria-label="New passage">
    <PassageForm
      title={edit @title}
      pasted={edit @pasted}
      is_unsaved={@has_own_text}
      action_label="Start learning"
      on.save={router.push("?passage={shelf.add(@title, value)}")}
    >
      <small class="muted">"It never leaves this browser."</small>
    </PassageForm>
    // Once there's text, a sample would only overwrite it.
    if not @has_own_text {
      <div class="row samples">
        <small class="muted">"Or try"</small>
        for sample in Sample.all {
          <button
            class="small"
            on.click={
              @title = sample.title
              @pasted = sample.body
            }
          >
            {sample.title}
          </button>
        }
      </div>
    }
  </section>
}
