// The speaker's record with one word, and how far that word has faded.
import json { Json }

pub type Stage = shown | initial | blank
pub Stage is Json

// How a word went in one attempt. It's `cued` if he got it from its initial, and `recalled` if he
// got it from nothing.
pub type Outcome = untried | read | cued | recalled | hinted | missed

// `wait` is how many good attempts it takes to fade further, or for a blank, to be known by heart.
// A word is shaky from when he last needed help with it until he recalls it from nothing.
pub data Memory {
  stage: Stage = :shown,
  wait: u8,
  was_recalled: Bool = false,
  slips: Size = 0,
  is_shaky: Bool = false,
}

pub Memory is Json

const longest_wait = 3

// Neighbors begin to fade on different readings, so that the text thins out gradually.
pub fn Memory.new(position: Size) -> Memory {
  Memory { wait: u8(longest_wait - position % longest_wait) }
}

pub fn Memory.is_by_heart(self) -> Bool { @stage == :blank and @wait == 0 }

// Whether he has neither recalled the word from nothing nor had trouble with it.
pub fn Memory.is_untested(self) -> Bool { not @was_recalled and not @is_shaky }

pub const deepest = 3

// How far the word has faded, from 0 when it's shown to `deepest` when it's known by heart.
pub fn Memory.depth(self) -> Int {
  if @is_by_heart() { deepest } else { Int(@stage) }
}

// It has faded further than `other`, or has less long to wait until it does.
pub spec fn Memory.is_ahead_of(self, other: Memory) -> Bool {
  Int(@stage) > Int(other.stage) or (@stage == other.stage and @wait < other.wait)
}

pub fn Memory.after(self, outcome: Outcome) -> Memory {
  claim if outcome == :hinted { result.stage == @stage }
  claim if outcome is :hinted | :missed | :untried {
    result.depth() <= @depth() and not result.is_ahead_of(self)
  }

  // A word that he missed never stays out of sight, and one that he knows never comes back.
  claim if outcome == :missed { result.stage != :blank }
  claim if outcome is :read | :cued | :recalled { result.depth() >= @depth() }

  // Recalling a word always brings it closer to being known.
  claim if outcome == :recalled and not @is_by_heart() {
    result.depth() > @depth() or result.wait < @wait
  }

  claim result.is_shaky == (outcome is :hinted | :missed or (@is_shaky and outcome != :recalled))

  match outcome {
    :untried => self
    :read | :cued => @advanced()
    :recalled if @slips == 0 and @stage != :blank => Memory {
      stage: :blank,
      wait: 1,
      was_recalled: true,
    }
    :recalled => Memory { ..@advanced(), was_recalled: true, is_shaky: false }
    :hinted => @slipped(@stage)
    :missed => @slipped(if @stage == :blank { :initial } else { :shown })
  }
}

// The page has only his word for a run aloud, so that stops one attempt short of by heart.
pub fn Memory.after_aloud(self, outcome: Outcome) -> Memory {
  claim @is_by_heart() or not result.is_by_heart()

  next = @after(outcome)
  if next.is_by_heart() and not @is_by_heart() { Memory { ..next, wait: 1 } } else { next }
}

fn Memory.advanced(self) -> Memory {
  if @wait > 1 { return Memory { ..self, wait: @wait - 1 } }
  match @stage {
    :shown => Memory { ..self, stage: :initial, wait: pace(@slips) }
    :initial => Memory { ..self, stage: :blank, wait: pace(@slips) }
    :blank => Memory { ..self, wait: 0 }
  }
}

fn Memory.slipped(self, stage: Stage) -> Memory {
  wait = if stage == @stage { max(@wait, pace(@slips + 1)) } else { pace(@slips + 1) }
  Memory { ..self, stage, wait, slips: @slips + 1, is_shaky: true }
}

// A word that has given trouble stays longer at every stage.
fn pace(slips: Size) -> u8 { u8(min(1 + slips, longest_wait)) }
