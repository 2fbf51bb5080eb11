# A Passage by Heart

A page for learning a speech or a poem. It has no server, and keeps your passages in your browser.
Paste in up to 2,500 words, in a language that has spaces between them, and work through its tabs.

- **Practice.** Type the missing words as the text fades to initials and then to blanks. A word that
  you miss comes back, and one that has given you trouble fades more slowly. ↓ gives a hint.
- **Recite.** Type it from memory, with a prompter if you dry up. The page marks your slips, and
  draws each place where you skipped a line or slid into a similar phrase.
- **Joins.** Drill those places until you get each three times in a row. Similar phrases are asked
  from both sides. A join is cleared when you recite through it with no prompt.
- **Card.** Print or copy a card of just the joins and words that still trip you up.

You can work on one part at a time, and edit the text without losing your progress. Capitals,
accents and punctuation never count, and a small typo inside a word of five letters or more is
forgiven. A hyphen, a full stop or a colon is treated alike in Practice, Recite and Joins:

- Where the passage has one between letters or digits, you may type it, leave it out, or type a space
  for it. So "brother-in-law", "brotherinlaw" and "brother in law" are all right, as is "7 30" for
  "7:30".
- You may also type one inside a word that the passage closes up, as in "co-worker" for "coworker",
  or in place of a space.
- Such an answer counts as the pasted spelling does, for the marks, the prompter, the fading, the
  joins and the card. "Wi-Fi" is still two words, each with its own blank and its own hints.
- A space that stands for no mark does count, so "a part" isn't "apart". Nor is "two" "2".
- In Practice, the start of a word, such as "co-" or "7 ", waits in the field for the rest. Enter has
  it judged as it stands.

It's written in Stet, whose pages are experimental, and it has only been tried in Chromium.

    stet run --watch      # serves the page, and needs Node 22.15 or later
    stet prove --thorough
    stet test --thorough  # some tests need Chromium
    stet release          # writes a site that works from any folder to site/dist

## The rules that it keeps

The proofs are about the plain functions in site/src, for calls that return. What the views draw,
what their buttons call, and saving are only tested.

**With every blank restored, the passage is exactly what was pasted.**
- Proved: the words, with the spaces and punctuation around them, add up to the pasted text byte for
  byte (passage.stet), and a word that isn't a blank has all its letters (study.stet).
- Only tested: which texts are accepted, and that the page draws them so.

**Skipping a line never marks the correct words after it as wrong.**
- Proved: take a recital that goes through the passage in order, skips any whole lines, and has some
  number of wrong or extra words. No more words than that number are marked wrong, and no more of
  what was said goes without credit. So if skipping was the only fault, every word that was said is
  marked right (marks.stet). That holds for any mix of the spellings that were found for his words,
  such as "am" for both "am" and "a.m.". It rests on a proof that the alignment is the cheapest of
  all (align.stet), by the costs in script.stet.
- Only tested: finding those spellings, and putting the sure ones as they were pasted (spelling.stet
  and recital.stet). So it's generated tests that show, for all three tabs, that typing or leaving
  out a mark never spoils a right answer.
- Only tested: finding the lines, which words sound the same, and forgiving typos; which word gets
  the mark where lines are alike; recitals that also drop words, jump in mid-line or go back; and
  turning the marks into the report and its joins.
- Only tested: in Practice, a wrong word holds back whatever is typed after it, so that it isn't
  tried in the wrong blanks. If it's from elsewhere in the blank's line, it doesn't count as a miss.

**A word that needed a hint doesn't fade further on that attempt.**
- Proved: a hint or a prompt is recorded; typing in Practice (typist.stet), changing part or
  drilling doesn't forget it; and the word is no more faded when its round or recital ends
  (study.stet). A word that's recalled from nothing does make progress, and a missed one never stays
  blank (memory.stet).
- Only tested: that a hint outlasts a reload and an edit, and the exact pace of the fading.

**The card is small, and has just what's needed.**
- Proved: given the trouble spots, the card has at most 80 words, has nothing but those spots and
  their cues, and has all of them unless it reports that some were left off (card.stet).
- Only tested: finding the trouble spots, and which of them get the room.

## Limits

- Some recitals can be read in two ways. One last word after a jump from mid-line, for instance, is
  usually taken for a wrong word.
- The typo rule also lets a few real words pass, such as "though" for "through".
- A dash, or a mark with other punctuation beside it, counts as a space. So "U.S.-led" may be typed
  "us led" or "us-led", but not "usled".
- A wrong word stands for one word, so "hifi" for "Wi-Fi" is one wrong and one dropped. Just after a
  skipped line, and with only a word or two to follow, that can be read as stopping early.
- Where the passage has the same letters in two ways, such as "am" and "a.m.", their place decides
  which you meant. Said out of place, they count as you typed them.
- The word count under a recital counts what you've typed, so there "wifi" is one word.
- Checking a recital of the longest passage holds up the page for a second or two, and for
  longer if most of its words can be read in two ways.

## Stet's parts

The page uses Stet's look, icons, tabs, dialog and toasts. It leaves out two parts that might fit.
extra/diff_view makes its own comparison of two texts, and the marks here have to be those of the
proved alignment, with its jumps. widgets/shortcuts is for a page's commands, and the few keys here
belong to one field.
