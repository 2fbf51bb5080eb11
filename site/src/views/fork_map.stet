// Draws a fork as a road that divides: the words that lead up to it, and the two ways on.
import icons { Icon }
import ../fork { Branch, Fork, Kind }
import ../passage { Passage, Span }

pub fn headline(kind: Kind) -> Text {
  match kind {
    :stopped => "You stopped early"
    :similar_phrases => "You jumped between similar phrases"
    :skipped_lines(1) => "You skipped a line"
    :skipped_lines(count) => "You skipped {count} lines"
    :skipped_words(count) => "You skipped {count.with_noun("word", "words")}"
    :went_back => "You jumped back to an earlier line"
  }
}

pub view ForkMap(text: Passage, at: Fork, was_taken: Bool = true) {
  right = at.right_way(text)

  <div class="fork">
    <p class="lead"><Lead text={text} way={right}/></p>
    <div class="ways">
      <p class="way right">
        <small><Icon name={icons.check}/>"It goes on"</small>
        <Phrase text={text} span={right.answer} shared={right.shares}/>
      </p>
      if at.other_way(text) is some(other) {
        <p class="way astray">
          <small>
            <Icon name={icons.x}/>if was_taken { "You went to" } else { "And not" }
          </small>
          <Phrase text={text} span={other.answer} shared={other.shares}/>
        </p>
      }
    </div>
  </div>
}

pub view Lead(text: Passage, way: Branch) {
  if way.lead.size() == 0 {
    <i class="muted">"At the very beginning"</i>
  } else {
    <Phrase text={text} span={way.lead} shared={way.shares}/>
  }
}

// Highlights the words that also stand in the other place.
pub view Phrase(text: Passage, span: Span, shared: Span) {
  (from, to) = (shared.start.clamp(span.start, span.end), shared.end.clamp(span.start, span.end))

  <span class="phrase" dir="auto">
    {text.quote(Span { start: span.start, end: from })}
    if from < to {
      " " <mark>{text.quote(Span { start: from, end: to })}</mark>
    }
    " {text.quote(Span { start: to, end: span.end })}"
  </span>
}
