import router
import ../passage { Passage, Refusal }

pub view PassageForm(
  edit title: Text,
  edit pasted: Text,
  is_unsaved: Bool,
  action_label: Str,
  on.save: Passage,
  children: view(),
) {
  // The complaint only shows for as long as the text is the one that was refused.
  var refused: (Text, Refusal)? = none

  task guard_his_text {
    run while is_unsaved

    await router.ask_before_leaving("Leave without saving your text?")
  }

  fn save() {
    text = Passage(@pasted) catch refusal {
      @refused = (@pasted, refusal)
      return
    }

    on.save(text)
  }

  <form on.submit={save()}>
    <label>"Title" <input placeholder="Optional" autocomplete="off" value={edit @title}/></label>
    <label>
      "Your speech or poem"
      <textarea
        dir="auto"
        placeholder="Paste it here, just as you mean to say it."
        value={edit @pasted}
      ></textarea>
    </label>
    if @refused is some((text, refusal)) and text == @pasted {
      <p class="alert danger" role="alert">{complaint(refusal)}</p>
    }
    <footer>
      <button class="primary">{action_label}</button>
      children()
    </footer>
  </form>
}

fn complaint(refusal: Refusal) -> Text {
  match refusal {
    :no_words => "There are no words here to learn yet."
    :too_long(count) => "That’s {count.with_commas()} words. Split it into passages of up to {passage.max_words.with_commas()}."
  }
}
