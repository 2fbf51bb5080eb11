// What has happened to one word so far in a round of practice.
import json { Json }
import unicode
import ./memory { Outcome, Stage }

pub type Help = unaided | one_letter | whole_word
pub Help is Json

pub data Turn { help: Help = :unaided, has_erred: Bool = false, is_filled: Bool = false }
pub Turn is Json

pub fn Turn.outcome(self, stage: Stage) -> Outcome {
  claim (result == :recalled) == (stage == :blank and self == Turn { is_filled: true })

  if @has_erred or @help == :whole_word { return :missed }
  if @help == :one_letter { return :hinted }
  match stage {
    :shown => :read
    :initial if @is_filled => :cued
    :blank if @is_filled => :recalled
    else => :untried
  }
}

// The start of a word that's on show.
pub fn Turn.visible(self, stage: Stage, letters: Str) -> Text {
  claim if @is_filled or stage == :shown { result == letters }

  if @is_filled or stage == :shown or @help == :whole_word { return letters }
  unaided = if stage == :initial { 1 } else { 0 }
  unicode.first_graphemes(letters, unaided + if @help == :one_letter { 1 } else { 0 })
}
