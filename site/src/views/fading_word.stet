import ../words { Word }
import ./staged { Staged }

// The hidden letters keep their room, so that nothing moves as a word fades or comes back.
pub view FadingWord(word: Word, visible: Str, ...span) {
  is_whole = visible == word.letters
  // A whole word goes in the element that hides letters, so that it can be seen to fade there.
  kept = if is_whole { "" } else { visible }
  if word.before.has('[') { <Staged text={word.before}/> } else { {word.before} }
  <span role={if not is_whole { "img" }} aria-label={if not is_whole { "{visible} blank" }} ...>
    {kept}
    <span class="tail" class.gone={not is_whole}><span>{word.letters[kept.size..]}</span></span>
  </span>
  if word.after.has('[') { <Staged text={word.after}/> } else { {word.after} }
}
