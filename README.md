# A Passage by Heart

A page for learning a speech or a poem. It has no server, and keeps your passages in your browser.
Paste in up to 2,500 words, in a language that has spaces between them, and work through its tabs.

- **Practice.** Type the missing words as the text fades to initials and then to blanks. A word that
  you miss comes back, and one that has given you trouble fades more slowly. ↓ gives a hint.
- **Recite.** Type it from memory, with a prompter if you dry up. The page marks your slips, and
  draws each place where you skipped a line or slid into a similar phrase.
- **Joins.** Drill those places until you get each three times in a row. Similar phrases are asked
  from both sides. A join is cleared when you recite through it with no prompt.
- **Card.** Print or copy a card of just the joins and words that still trip you up.

You can work on one part at a time, and edit the text without losing your progress. Capitals,
accents and punctuation never count, and a small typo inside a word of five letters or more is
forgiven.

It's written in Stet, whose pages are experimental, and it has only been tried in Chromium.

    stet run --watch      # serves the page, and needs Node 22.15 or later
    stet prove --thorough
    stet test --thorough  # some tests need Chromium
    stet release          # writes a site that works from any folder to site/dist

## The rules that it keeps

The proofs are about the plain functions in site/src, for calls that return. What the views draw,
what their buttons call, and saving are only tested.

**With every blank restored, the passage is exactly what was pasted.**
- Proved: the words, with the spaces and punctuation around them, add up to the pasted text byte for
  byte (passage.stet), and a word that isn't a blank has all its letters (study.stet).
- Only tested: which texts are accepted, and that the page draws them so.

**Skipping a line never marks the correct words after it as wrong.**
- Proved: take a recital that goes through the passage in order, skips any whole lines, and has some
  number of wrong or extra words. No more words than that number are marked wrong, and no more of
  what was said goes without credit. So if skipping was the only fault, every word that was said is
  marked right (marks.stet). This rests on a proof that the alignment is the cheapest of all
  (align.stet), by the costs in script.stet.
- Only tested: finding the lines, and which words sound the same; which word gets the mark where
  lines are alike; recitals that also drop words, jump in mid-line or go back; and turning the marks
  into the report and its joins.
- Only tested: in Practice, a wrong word holds back whatever is typed after it, so that it isn't
  tried in the wrong blanks. If it's from elsewhere in the blank's line, it doesn't count as a miss.

**A word that needed a hint doesn't fade further on that attempt.**
- Proved: a hint or a prompt is recorded; filling a blank, changing part or drilling doesn't forget
  it; and the word is no more faded when its round or recital ends (study.stet). A word that's
  recalled from nothing does make progress, and a missed one never stays blank (memory.stet).
- Only tested: that a hint outlasts a reload and an edit, and the exact pace of the fading.

**The card is small, and has just what's needed.**
- Proved: given the trouble spots, the card has at most 80 words, has nothing but those spots and
  their cues, and has all of them unless it reports that some were left off (card.stet).
- Only tested: finding the trouble spots, and which of them get the room.

## Limits

- Some recitals can be read in two ways. One last word after a jump from mid-line, for instance, is
  usually taken for a wrong word.
- The typo rule also lets a few real words pass, such as "though" for "through".
- Checking a recital of the longest passage holds up the page for a second or two.

## Stet's parts

The page uses Stet's look, icons, tabs, dialog and toasts. It leaves out two parts that might fit.
extra/diff_view makes its own comparison of two texts, and the marks here have to be those of the
proved alignment, with its jumps. widgets/shortcuts is for a page's commands, and the few keys here
belong to one field.
