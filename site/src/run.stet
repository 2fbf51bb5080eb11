// A run aloud, in which he says each line from memory, is shown it, and marks himself.
import json { Json }
import time { Milliseconds }
import ./fork { Fork }
import ./passage { Passage, Span }
import ./prompter { Prompted }
import ./report { Report, Verdict }

// A line is marked once it's `said` or `skipped`.
pub type Status = hidden | shown | said | skipped
pub Status is Json

// `time` is how long it was hidden for.
pub data Line { span: Span, status: Status = :hidden, time: Milliseconds = 0s }
pub Line is Json

pub fn Line.is_marked(self) -> Bool { @status is :said | :skipped }

// `show` and `finish` stop the clock of a hidden line, and have its reading.
pub type Step = prompt | show(Duration) | tap(Int) | next | skip | previous | finish(Duration)

// `place` is the line that he's on. `tapped` and `prompted` have positions in the passage.
pub type Run {
  pub readonly lines: List<Line>,
  pub readonly place: Size = 0,
  pub readonly tapped: List<Int> = [],
  pub readonly prompted: List<Int> = [],
}
  claim @place < @lines.size

pub Run is Json

pub fn Run.new(text: Passage, span: Span) -> Run {
  claim result.prompted.size == 0 and every line in result.lines { line.status == :hidden }

  lines = text.lines().filter(it => span.has(it.start)).map(it => Line { span: it })
  if lines.is_empty() { panic("a part is made of whole lines") }
  Run { lines }
}

pub fn Run.line(self) -> Line { @lines[@place] }

// The last line that he said before this one.
pub fn Run.cue(self) -> Span? { @lines[..@place].last_where(it => it.status == :said)?.span }

// The start of this line, as far as the prompter has given it.
pub fn Run.given(self) -> Span {
  span = @line().span
  Span { start: span.start, end: span.start + @prompted.count(at => span.has(at)) }
}

// Returns whether that ends the run. A step that doesn't suit the line does nothing, since another
// tab may have moved the run on.
pub fn Run.advance(edit self, step: Step) -> Bool {
  // No prompt is forgotten, and a line that he has been shown is never hidden again.
  claim every at in old @prompted { @prompted.has(at) }
  claim @lines.size == (old @lines).size and every i, before in old @lines {
    @lines[i].span == before.span and (before.status == :hidden or @lines[i].status != :hidden)
  }

  // A line only comes to count as said by "Next", once he has been shown it.
  claim every i, before in old @lines {
    if @lines[i].status == :said and before.status != :said {
      step == :next and i == old @place and before.status != :hidden
    }
  }

  // Skipping a line marks that one, and no other.
  claim if step == :skip {
    @tapped == old @tapped and every i, before in old @lines {
      if i == old @place and before.status != :hidden {
        @lines[i].status == :skipped
      } else {
        @lines[i] == before
      }
    }
  }

  line = @line()
  is_hidden = line.status == :hidden
  match step {
    :prompt if is_hidden and @given() != line.span => @prompted.push(@given().end)
    :show(time) if is_hidden => @lines[@place] = Line { ..line, status: :shown, time }
    :tap(at) if not is_hidden and line.span.has(at) => {
      if @tapped.has(at) { @tapped.retain(it => it != at) } else { @tapped.push(at) }
    }
    :next | :skip if not is_hidden => {
      @lines[@place].status = if step == :next { :said } else { :skipped }
      if @place + 1 == @lines.size { return true }
      @place += 1
    }
    :previous if @place > 0 => @place -= 1
    :finish(time) => {
      // He may have gone back, and left a later line hidden.
      if @lines.find_where(it => not it.is_marked()) is some(i) and @lines[i].status == :hidden {
        @lines[i].time = time
      }

      return true
    }
    else => {}
  }

  false
}

// The run as it counts once it has ended. A tap shows that he said a line, even if he hasn't marked
// it, so that's as good as "Next". Nothing else changes.
pub fn Run.ended(self) -> Run {
  claim result == Run { ..self, lines: result.lines } and result.lines.size == @lines.size
  claim every i, line in @lines {
    is_tapped = any at in @tapped { line.span.has(at) }
    result.lines[i]
      == if line.status == :shown and is_tapped { Line { ..line, status: :said } } else { line }
  }

  lines = @lines.map(line => {
    is_said = line.status == :shown and @tapped.any(at => line.span.has(at))
    Line { ..line, status: if is_said { :said } else { line.status } }
  })

  Run { ..self, lines }
}

// Whether the word is in a line that he marked as said.
pub fn Run.has_said(self, at: Int) -> Bool {
  @lines.any(line => line.status == :said and line.span.has(at))
}

// How it went, as if it were a recital of just the lines that he marked.
pub fn Run.report(self, text: Passage) -> Report {
  claim result.verdicts.size == text.words.size
  claim every at, verdict in result.verdicts {
    (verdict == :right) == (@has_said(at) and not @tapped.has(at))
      and (verdict == :skipped) == not @has_said(at)
  }

  claim result.prompted == Prompted { meant: @prompted }

  // Only a line that he skipped makes a fork, and each stretch of them does.
  claim every taken in result.forks {
    any i in 0..@lines.size { begins_skip(@lines, i) and @lines[i].span.start == taken.at }
  }

  claim every i, line in @lines {
    not begins_skip(@lines, i) or any taken in result.forks { taken.at == line.span.start }
  }

  start = @lines[0].span.start
  end = @lines.last_where(it => it.is_marked())?.span.end else start
  verdicts = List.filled_by(text.size(), at => verdict_on(@has_said(at), @tapped.has(at)))
  prompted = Prompted { meant: @prompted }
  Report { span: Span { start, end }, verdicts, extras: Map(), forks: @forks(), prompted }
}

pub spec fn begins_skip(lines: [Line], i: Int) -> Bool {
  require 0 <= i < lines.size

  lines[i].status == :skipped and (i == 0 or lines[i - 1].status != :skipped)
}

// The page doesn't know what he said in place of a word.
table verdict_on(was_said: Bool, was_tapped: Bool) -> Verdict {
  false | _     => :skipped
  true  | true  => :wrong("")
  true  | false => :right
}

// Lines that are skipped together make one fork, to the next line that he said.
fn Run.forks(self) -> List<Fork> {
  var forks = List<Fork>()
  for i, line in @lines {
    if line.status != :skipped or (i > 0 and @lines[i - 1].status == :skipped) { continue }
    landing = @lines[i..].first_where(it => it.status == :said)
    forks.push(Fork { at: line.span.start, lure: landing?.span.start })
  }

  forks
}

pub fn Run.time(self) -> Duration { @lines.sum(it => it.time.micros()) * 1us }

pub fn Run.hesitations(self) -> List<Line> {
  @lines.filter(it => it.status == :said and it.time > 3s + 1s * it.span.size())
}

// Whether he went through the whole passage with no line skipped.
pub fn Run.is_full(self, text: Passage) -> Bool {
  @lines.size == text.lines().size and @lines.all(it => it.status == :said)
}
