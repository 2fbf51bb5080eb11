# A Passage by Heart

A page for learning a speech or a poem. It has no server, and keeps your passages in your browser.
Paste in up to 2,500 words, in a language that has spaces between them, and work through its tabs.

- **Practice.** Type the missing words as the text fades to initials and then to blanks. A word that
  you miss comes back, and one that has given you trouble fades more slowly. ↓ gives a hint.
- **Recite.** Type it from memory, with a prompter if you dry up. The page marks your slips, and
  draws each place where you skipped a line or slid into a similar phrase.
- **Aloud.** Say it a line at a time, with no typing and no microphone, and mark yourself.
- **Joins.** Drill those places until you get each three times in a row. Similar phrases are asked
  from both sides. A join is cleared when you recite through it with no prompt. Any extra word just
  before its first word or its parting word keeps it, even "um", though that makes no new join.
- **Card.** Print or copy a card of just the joins and words that still trip you up.

You can work on one part at a time, and edit the text without losing your progress. Capitals,
accents and punctuation never count, and a small typo inside a word of five letters or more is
forgiven. A hyphen, a full stop or a colon is treated alike in Practice, Recite and Joins:

- Where the passage has one between letters or digits, you may type it, leave it out, or type a space
  for it. So "brother-in-law", "brotherinlaw" and "brother in law" are all right, as is "7 30" for
  "7:30".
- You may also type one inside a word that the passage closes up, as in "co-worker" for "coworker",
  or in place of a space.
- Such an answer counts as the pasted spelling does, for the marks, the prompter, the fading, the
  joins and the card. "Wi-Fi" is still two words, each with its own blank and its own hints.
- A space that stands for no mark does count, so "a part" isn't "apart". Nor is "two" "2".
- In Practice, the start of a word, such as "co-" or "7 ", waits in the field for the rest. Enter has
  it judged as it stands.

"&" is the word "and", in the passage and in what you type, with or without spaces beside it. Either
is right for the other in Practice, Recite and Joins. It's counted, fades and must be said like any
word, and still shows as "&". A passage that was saved with "&" as punctuation gains it as a new word
when the page opens, and keeps its progress.

If the last word that you type in a recital would be wrong or extra, and it's the closing word, which
you haven't yet said, then it's right. That's the last word of the chosen part, or of the passage if
you've chosen all of it. What you passed over is skipped or dropped, and you didn't stop early. So if
you recite Part 1 and end on the whole toast's "cheers", that's a wrong word.

If a typed recital reaches the end, goes back for words that it left out, and stops short, there's a
join where you left them out, however few they are. If you begin the line again and finish it, you've
only corrected yourself.

Where what you've typed fits two places ahead equally well, the prompter takes the nearer. When you type
a word that it has just given, that counts as prompted, in whichever line the results put it. If the
prompter meant another copy of the word, that's held back too. A prompt lapses once you've gone on three
words past it and finished a line.

A passage with no title is named by its first five words, or all of a shorter one, in the list of
passages and on the card. Where the title is just those words, the heading and the browser's tab say
"Your passage", so as not to give them away, and the title follows an edit to them. That's so even if
its capitals or punctuation differ.

A line that an edit leaves as it was keeps its own fading and trouble spots, even if it moves. Identical
lines are told apart by the lines around them. Where that can't be done, the first is the old one.

Saving an edit changes only what you changed in that editor, be it the title, the text or both. If you
changed the text, and another tab has too since the editor opened, you're asked before it's replaced.
If you decline, nothing is saved, and your draft stays in the editor.

It's written in Stet, whose pages are experimental, and it has only been tried in Chromium.

    stet run --watch      # serves the page, and needs Node 22.15 or later
    stet prove --thorough
    stet test --thorough  # some tests need Chromium
    stet release          # writes a site that works from any folder to site/dist

## Stage directions

A direction, such as "[pause for laughs]", runs from "[" to the next "]" on the same pasted line. A "["
with no such "]" is punctuation, and what's in round brackets is spoken.

- It has no words. It's never counted, faded, asked for, hinted or tapped, and isn't part of a default
  title. It's never a line to say, and doesn't end a sentence or a paragraph. A text that has only
  directions is refused.
- It shows in italics in Practice and the results, and with its line in Aloud, once that's shown. One
  that has a line to itself, or is between two sentences, goes with the line before. The prompter,
  Joins and the drawing of a jump give only the words.
- One that falls between two words of a prompt is on the card too, cut to its first six words. One
  just before or after a prompt isn't, and by itself it puts nothing on the card. Directions get what the
  prompts leave of the card's 80 words, earliest first, so a later one may be cut shorter or left off.
- A direction that you type in its brackets is ignored. Without them it's extra words. In Practice, if
  the passage has directions, what follows a "[" waits in the field for the "]", or for Enter.
- To put brackets round words in an edit is to cut those words. To take them off is to add new ones.
- A passage that was saved while directions were words loses those when the page opens. Its other words
  keep their progress, and it keeps the time beside "Start". A join that was only over a direction
  goes, and a run that was under way is finished, as it is by an edit.

## A run aloud

"Start" takes you through the lines of the chosen part, as Recite counts them. The line is hidden, and
your only cue is the last one that you said in this run. Say it, and press "Show the line". Then tap
any words that you got wrong and press "Next", or press "I skipped it". A second tap undoes the first.

- "Prompt me" gives the hidden line a word at a time. "Previous line" reopens the line before, with
  its marks. A line that you've been shown is never hidden again in that run.
- "Next" on a skipped line that's reopened counts it as said, and the page says so. That's the way to
  take a skip back. To keep the skip, press "I skipped it" again.
- Space presses "Start", "Show the line" and "Next", unless you've tabbed to another button.
  Shift+Tab goes back through the line's words, and Enter marks one.
- A run ends after its last line, or at "Finish here". Choosing another part or saving an edit ends it
  too, and shows no results. A reload or another tab only pauses it.
- However a run ends, an unmarked line with a tapped word counts as if you had pressed "Next".
- A run then counts as a recital does for the fading, the joins and the card. A tapped word is wrong,
  and the rest of its line is right. Lines skipped together make one join, to the next line that you
  said, or "You stopped early" if there's none. Taps in a skipped line don't count.
- Other lines that you haven't marked are untried and make no join, though their prompts count.
- A run takes a word as far as blank, and only typing makes it "by heart". A word that's by heart stays
  so, unless it's tapped or prompted.
- A run is an attempt of its own, and leaves an unfinished typed recital and its prompts alone.
- A clock runs while a line is hidden, but not while you're in another tab, of the page or the browser,
  or in the editor. The results give the total, rounded down, and list each line that you said which
  took more than 3 seconds plus 1 for each word. Hesitating changes no record.
- Beside "Start" is the time of your latest run through the whole passage with no line skipped, until
  an edit changes its words. Capitals, accents, punctuation, line breaks and directions aren't such a
  change.

## The rules that it keeps

The proofs are about the plain functions in site/src, for calls that return. Limits, below, has the
cases where a rule is known to fail. All the rules rest on these jobs, which are only tested:

- drawing the page, what its buttons do, and saving, so that a hint outlasts a reload;
- cutting text into words, lines and parts, and which words sound the same, as "&" and "and" do;
- finding a join's *parting word*, the first that differs between the right way and the way you went.

**With every blank restored, the passage is exactly what was pasted.**
- Proved: the words, with the spaces, punctuation and directions around them, add up to the pasted text
  byte for byte (passage.stet, directions.stet). A word that isn't a blank has all its letters
  (study.stet).
- Only tested: which texts are accepted.

**Leaving a direction unsaid is never a fault.**
- Proved: every direction in a text is found, and nothing else is taken for one (directions.stet).
- Only tested: the rule itself. Directions between words change no result, put no word on the card,
  and cause no miss in Practice, whether you type them in their brackets or leave them out.

**Adding, changing or removing a direction never costs you progress with the words around it.**
- Proved: an edit that leaves the same words in the same order finishes any run. It then keeps each
  word's fading, hint and prompt, the joins, and the time beside "Start" (study.stet).
- Only tested: that an edit to directions does leave the same words, that each join keeps its own count
  of right answers, and that you stay on your part.

**An edit keeps your progress with the words that stay.**
- Proved: an edit finishes any run, and then matches as many old words as it can with new ones that
  sound the same. Each keeps its fading, hint and prompt, and the other new words start afresh. So a
  word that's in both texts just once never loses them (study.stet).
- Only tested: which copy of a repeated word gets which record, even where brackets cut one copy. So
  it's only tested that a line which you leave as it was keeps its own.
- Only tested: that an edit to the words keeps your joins and your part. What's proved is that if a
  join's new place is found, it's kept with its count of right answers. Where two become one, that has
  the count of one of them (joins.stet).
- Only tested: that the editor saves just what you changed, and asks before it replaces another tab's text.
- Proved: when a saved passage gains its "&"s or loses its directions' words, its text is the same, and
  each word that's matched keeps its record (study.stet). Only tested: that every word which stays is
  matched with itself, and which joins are kept.

**Skipping a line never marks the correct words after it as wrong.**
- Proved, in Recite: if you say whole lines in order, and skip any others, every word that you said is
  marked right, and none is wrong, dropped or extra. If you also say some wrong or extra words, no more
  than that many are marked wrong or go without credit (report.stet). A right or skipped word that had
  no prompt never goes back a stage (study.stet).
- That covers other spellings too, such as "am" for "a.m.", once the page has found them. That it finds
  them all is only tested, in Practice, Recite and Joins.
- Proved, in Recite: if you end on the closing word, it's marked right, unless it passes for the word
  that you had come to, or you were at the end already (report.stet). Only tested: that you then didn't
  stop early, that "am" does for a closing "a.m.", and that a closing word you've already said is blamed
  like any other.
- Only tested, in Recite: finding the joins; which word gets the mark where lines are alike; which words
  count as dropped once there's a slip; recitals that leave out a word, jump in mid-line or go back;
  that a forgiven typo changes no mark; and which word the prompter gives.
- Proved, in Practice: only the first blank that's left can get a miss (typist.stet). Only tested: that
  when you skip lines, only a skipped line gets one, and that a wrong word holds back what's typed after
  it, and is a miss but for the cases under Limits.

**You get no credit for a word that you didn't say.**
- Proved, in Recite: a word is only marked right if, somewhere in the recital, you typed it or letters
  that spell it (report.stet). The page reads all your words in order, and adds none (recital.stet,
  spelling.stet).
- That allows a typo, which is proved to be one letter added, dropped or swapped, in a word of five or
  more (words.stet). A word that you punctuate in another way can be forgiven two.
- Only tested: which typos are forgiven, that a space with no mark counts against you, and the
  credit in Practice and Joins.
- Checked on every call: that each other spelling which is found lies inside the recital and the passage.

**A word that needed a hint doesn't fade further on that attempt.**
- Proved: a hint or a prompt is recorded, and typing in Practice, changing part or drilling doesn't
  forget it. Ending that round or recital neither fades the word nor brings it closer to fading
  (typist.stet, study.stet).
- Proved: that goes too for each word that the results say you typed from a prompt (study.stet). Given
  where a recital's words fall in the passage, the search for those finds one that you type straight
  after the prompt, and blames none that you weren't given (whisper.stet).
- Only tested: that the results have what that search finds, and that it finds a word after an "um", a
  fresh start on the line or a change to what you had typed.
- A round, a recital and a run are separate attempts. So a word that's hinted or prompted in one that's
  unfinished can fade in another.
- Proved: a word that counts as recalled makes progress, and one that counts as missed never stays blank
  (memory.stet). Only tested: that your right and wrong words in Practice and Recite count so, and the
  exact pace of the fading.

**A run never makes a word known by heart, and gives no credit for a line that you didn't say.**
- Proved, however a run ends: no word becomes by heart. A word of a skipped line, or of an unmarked one
  with no tap, keeps its record just as it was, unless it was prompted. A join is only cleared if you
  said its first word and its parting word, with no tap or prompt (study.stet).
- Proved: a line only counts as said once you've been shown it, and have pressed "Next" or left it
  unmarked with a tap. A line that you've been shown is never hidden again (run.stet).
- Proved: a run leaves an unfinished recital's text and prompts, and a round's hints, as they were.

**A word that needed a prompt doesn't fade further in that run.**
- Proved: no step of a run forgets a prompt, nor does a round, a recital or a drill in the middle of it.
  The run fades nothing until it ends. Then a word that was prompted, or tapped in a line that you said,
  is no nearer to fading and is a trouble spot, and the tapped one isn't blank (study.stet).
- Only tested: that each word which the prompter shows is recorded, and that a tap marks its word until
  you undo it.

**Skipping a line in a run never costs you the words after it.**
- Proved: "I skipped it" changes that line's mark and no other (run.stet). Each word of a line that you
  said, with no tap or prompt, is right, is no longer a trouble spot, isn't set back, and gets nearer
  to blank if it isn't there yet (study.stet).
- Proved: a join begins at the start of each stretch of skipped lines, and nowhere else (run.stet).
- Only tested: that "Next" does count a line as said; that a stretch makes just one join, and where it
  leads; which lines a run has; the cue; that a run fades words at a recital's pace; the clock; the
  hesitations; and which run's time is kept.

**The card is small, and has just what's needed.**
- Proved: a word is a trouble spot as soon as it gets a hint, a prompt or a miss, though a tap only
  counts when its run ends. It stays one until you type it from nothing, or say it in a run (study.stet,
  memory.stet).
- Proved: each join that a recital or a run reports is a trouble spot too. A later one only clears it if
  its results have its first word and its parting word right, with no prompt, no jump from either, and
  no extra word just before either (joins.stet). Only tested: that a wrong turn shows there as a jump
  or as extra words, and the parting word of two ways that share only their first word.
- Proved: the card's prompts have at most 80 words, counting their directions. That's without its title.
  It has every trouble spot, unless it has over 64 of the passage's own words and the page says that some
  were left off. It always has the first five joins. For a join, what's proved to be there is its parting
  word (card.stet).
- Proved: each spot has the word before it as a cue. The card reaches no more than 3 words before a
  troublesome word and 2 after, or 15 before a parting word and 3 after (card.stet).
- Only tested: that reciting through a join does clear it, which of the other spots get the room, the
  exact cues, the number that's said to be left off, and which directions are on the card. Also that each
  word is written out just once, that the screen, the paper and the copy all have just that text, and
  that the prompts are the same with directions as without.

## Limits

- Some recitals can be read in two ways. If you end on a wrong word that happens to be the closing
  one, such as "you", the page reports a jump that you didn't make. Any other last word after a jump
  from mid-line is usually taken for a wrong word, and so is the closing one by the prompter.
- If you end by going back for only a word or two, or jump to only the last few before you go back,
  those may be marked as extra there and dropped in their place. You still get the join, if they're
  just the passage's words, with no "um" among them.
- A reload can lose a quarter of a second from a run's clock. A tab that still has the page from before
  there were runs drops an unfinished run, and the time beside "Start", if it saves that passage.
- In Practice, a wrong word that a skipped line could explain is held back, but isn't a miss, even
  if you did forget the blank. That goes by what you've typed since you opened the tab or the part.
  Nor is it a miss to begin the line again, to type another of its words while the blank is a letter
  that shows, or to change a held word in place.
- In Practice, mistyping a word that's on show is a miss for the next blank. Typing one that's on show
  can also fill a later blank with the same word.
- If you leave Practice in mid-round and come back, a wrong word that the passage has earlier can leave
  the field with no miss. A miss in an unfinished round still counts after any number of right recitals.
- An edit keeps a join for as long as both its lines have one of their old words left in them. But one
  inside a line goes if you cut what you skipped, and a line that's moved and mostly reworded in one
  edit counts as cut. Changing "Wi-Fi" to "WiFi" makes a new word.
- A word that's cut in one place and added in another has moved, and keeps its record. So a
  rewritten line's "the" can be blank at once.
- A forgiven typo may spell another word, so "martial" passes for "marital".
- A typo that spells another word of the passage, or could be for two of them, is only forgiven if
  the words around it show its place. Beside a skipped line or a slip, it can be marked wrong.
- The prompter takes half a word, or an "um" in mid-line, for a wrong word, and gives the next one. After
  a slip it can take you for being in a similar phrase that's far ahead, or outside the chosen part. It
  then gives a word from there, or says that you've reached the end.
- If you rub out words from before a prompt and type others, the copy of its word that's nearest to where
  you were counts as prompted. A tab that still has an older page forgets where you were given a prompt.
- A join at the start of a later part is only cleared by a recital or a run of the whole passage. Beginning
  a line again can make a join, if you had just said a phrase that's in the passage twice.
- Where a line is said three times running, a drill can show the same cue twice and want two answers.
- In Aloud, a double click on the last "Show the line" also presses "Next". "Word perfect!" doesn't
  mention prompts in a line that you left unmarked.
- Only the screen says that the card leaves off some trouble spots, and not the printed or copied card.
- "।", "…" and a full stop before a no-break space end no sentence, so such a paragraph is one line.
- Some punctuation does count. "ohana" isn't "ʻOhana", "1,2,3" isn't "1, 2, 3", "rock n roll" isn't
  "rock'n'roll", and "brother" isn't "bro-" with "ther" on the next line. A Persian word needs its
  zero-width non-joiner.
- A dash, or a mark with other punctuation beside it, counts as a space. So "U.S.-led" may be typed
  "us led" or "us-led", but not "usled".
- A wrong word stands for one word, so "hifi" for "Wi-Fi" is one wrong and one dropped. Just after a
  skipped line, with only a word or two to follow, that can be read as extra, or as stopping early.
- Where the passage has the same letters in two ways, such as "am" and "a.m.", their place decides
  which you meant. Said out of place, they count as you typed them.
- If a passage was saved with "&" as punctuation, and counting those would take it over 2,500 words,
  they stay punctuation, and are extra if you type them, until you edit it down to the limit.
- A direction in the middle of a word makes it two new words, as a hyphen does. You may still type
  "unbelievable" for "un[beat]believable", but "Priya's" is marked wrong for "Priya[smile]'s".
- A direction on the blank line between two paragraphs joins them, and so can change the parts.
- If you put brackets round one of two identical lines that are side by side, and in the same edit change
  a word or another direction, the one that's left gets the first one's progress.
- If a line has a stray "[", a direction that you add after it begins there, and cuts the words between.
- A saved passage keeps its directions as words until you edit it, if it has no other words, or its
  "&"s would still take it over 2,500. While a tab has the page from before there were directions, it
  makes words of them again in a passage with "&" in one. Close that tab, and reload.
- A saved join doesn't say what you were reciting. One where you stopped at a direction that ends a
  part goes if any part is chosen, and stays if the whole passage is. A join that only directions caused
  can stay too, until you recite through it.
- The word count under a recital counts what you've typed, so there "wifi" is one word.
- With the longest passage, checking a recital, saving an edit or a prompt near the end holds up the
  page for a second or two, and for longer if most of the words can be read in two ways.
- One click deletes a passage, and "Undo" lasts about ten seconds. An unsaved edit to it in another tab is
  lost at once.
- The page asks before you leave a new passage or an edit unsaved, but keeps no draft of it. The
  results of a recital or a run are only shown until you leave its tab.

## Stet's parts

The page uses Stet's look, icons, tabs, dialog and toasts. It leaves out two parts that might fit.
extra/diff_view makes its own comparison of two texts, and the marks here have to be those of the
proved alignment, with its jumps. widgets/shortcuts is for a page's commands, and the few keys here
belong to one field, or in Aloud to one button, where Space depends on what has the focus.
