# A Passage by Heart

This page helps you to learn a speech or a poem. You paste in the text, and type the missing words as
it fades to initials and then to blanks. When you recite it, the page finds where you lost your way,
drills you there, and makes a small card of the prompts that you still need. It has no server, and keeps
your passages in your browser.

The page and this file use four words in a sense of their own.

- A **line** is a line as you pasted it. If that has more than 14 words it's taken for prose, and each
  of its sentences is a line.
- A **part** is a stretch of whole lines, usually a paragraph, that's short enough to learn by itself.
  You can work on one part or on the whole passage.
- A **join** is a place where you lost your way, because you skipped ahead, slid into a similar phrase,
  jumped back or stopped early. Its *first word* is the one that you should have gone on with. Its
  *parting word* is the first that differs between the right way and the way that you went. If you skip
  "I promise to listen" and say "I promise to cherish", those are "I" and "listen".
- A **trouble spot** is a join, or a word that you missed or needed help with. The card is made of these.

## Starting it

The page is written in Stet, whose pages are experimental, and it has only been tried in Chromium. You
need Stet, and Node 22.15 or later. Run this in the project's folder, and open the address that it prints.

    stet run --watch

Then try this example.

1. Paste this under "Your speech or poem", and press "Start learning".

       One, two, buckle my shoe;
       Three, four, shut the door;
       Five, six, pick up sticks.

2. You're in **Practice**. Press "Fade it", and five words shrink to their initials. Type
   `buckle three the six sticks` and press Enter. Press "Fade it" again, and those five are blank.
3. Open **Recite**, and skip a line by typing `one two buckle my shoe five six pick up sticks`. Press
   "Check my recital". The page says "10 of 15 words right" and "You skipped a line".
4. Press "Drill the joins", which opens **Joins**. Your cue is "One, two, buckle my shoe;". Type
   `three four shut`, and press "Check" and "Next". After the third time, it says "Every join is drilled".
5. Open **Card**, which you can print or copy. Its one prompt is "… buckle my shoe; Three, four, shut …".
   That stays until you recite the rhyme straight through.

The other tab is **Aloud**, where you say a line at a time and tap any word that you got wrong, with no
typing and no microphone. One time through is a *run*, as it's a *round* in Practice and a *recital* in
Recite. Once you've typed a blank word right often enough, it's known *by heart*.

## What is proved, and what is only tested

The page keeps ten rules. What's proved holds for every input, and what's tested has been tried on
examples, many of them generated. The limits further down give the cases where a rule is known to fail.

| The rule | How sure it is |
|-|-|
| 1. With every blank restored, the passage is exactly what was pasted. | It's proved. |
| 2. Skipping a line never marks the correct words after it as wrong. | It's proved for whole lines in Recite, and mostly tested in Practice. |
| 3. You get no credit for a word that you didn't say. | It's proved in Recite, and tested in Practice and Joins. |
| 4. A word that needed a hint doesn't fade further on that attempt. | It's proved, but finding the word that you typed from a prompt is partly tested. |
| 5. A run never makes a word known by heart, or credits a line that you didn't say. | It's proved. |
| 6. A word that needed a prompt doesn't fade further in that run. | It's proved once the prompt is recorded, and the recording is tested. |
| 7. Skipping a line in a run never costs you the words after it. | It's proved for each line that counts as said. |
| 8. The card is small, and has just what's needed. | Its size and its trouble spots are proved, and its exact wording is tested. |
| 9. An edit keeps your progress with the words that stay. | It's proved for a word that's there once, and tested for repeated words and joins. |
| 10. A stage direction, such as "[pause]", is never a fault to leave unsaid, and costs no progress to change. | Finding directions is proved, and the rule is mostly tested. |

The proofs are about the plain functions in site/src, for calls that return. All ten rules rest on
three jobs that are only tested:

- drawing the page, what its buttons do, and saving, so that a hint outlasts a reload;
- cutting text into words, lines and parts, and saying which words sound the same, as "&" and "and" do;
- finding a join's parting word.

### The detail

**1. The passage is what was pasted.**
- It's proved that the words, with the spaces, punctuation and directions around them, add up to the
  pasted text byte for byte (passage.stet, directions.stet). A word that isn't a blank has all its
  letters (study/rounds.stet).
- Which texts are accepted is only tested.

**2. Skipping a line.**
- In Recite, it's proved that if you say whole lines in order, and skip any others, every word that you
  said is marked right, and none is wrong, dropped or extra. If you also say some wrong or extra words,
  no more than that many are marked wrong or go without credit (report.stet). A right or skipped word
  that had no prompt never goes back a stage (study/recitals.stet).
- That covers other spellings too, such as "am" for "a.m.", once the page has found them. That it finds
  them all is only tested, in Practice, Recite and Joins.
- It's proved that if you end a recital on the last word of what you chose, that's marked right, unless
  it passes for the word that you had come to, or you were at the end already (report.stet). It's only
  tested that you then didn't stop early, that "am" does for a closing "a.m.", and that a closing word
  which you've already said is blamed like any other.
- The rest of Recite is only tested. That's finding the joins, which word gets the mark where lines are
  alike, which words count as dropped once there's a slip, and which word the prompter gives. It's also
  recitals that leave out a word, jump in mid-line or go back, and that a forgiven typo changes no mark.
- In Practice, it's proved that only the first blank that's left can get a miss (typist.stet). It's only
  tested that when you skip lines, only a skipped line gets one. So is that a wrong word holds back
  what's typed after it, and is a miss but for the limits under Practice.

**3. No credit for what you didn't say.**
- In Recite, it's proved that a word is only marked right if, somewhere in the recital, you typed it or
  letters that spell it (report.stet). The page reads all your words in order, and adds none
  (recital.stet, spelling.stet).
- That allows a typo, which is proved to be one letter added, dropped or swapped, in a word of five or
  more (words.stet). A word that you punctuate in another way can be forgiven two.
- It's only tested which typos are forgiven, that a space with no mark counts against you, and what gets
  credit in Practice and Joins.
- It's checked on every call that each other spelling which is found lies inside the recital and the
  passage.

**4. Hints and prompts.**
- It's proved that a hint or a prompt is recorded, and that typing in Practice, changing part or drilling
  doesn't forget it. Ending that round or recital neither fades the word nor brings it closer to fading
  (typist.stet, study.stet, study/rounds.stet, study/recitals.stet, study/drills.stet).
- That's proved too for each word that the results say you typed from a prompt (study/recitals.stet).
  Given where a recital's words fall in the passage, the search for those finds one that you type
  straight after the prompt, and blames none that you weren't given (whisper.stet).
- It's only tested that the results have what that search finds, and that it finds a word after an "um",
  a fresh start on the line or a change to what you had typed.
- It's proved that a word which counts as recalled makes progress, and that one which counts as missed
  never stays blank (memory.stet). It's only tested that your right and wrong words in Practice and
  Recite count so, and so is the exact pace of the fading.

**5. What a run can credit.**
- It's proved that however a run ends, no word becomes by heart. A word of a skipped line, or of an
  unmarked one with no tap, keeps its record just as it was, unless it was prompted. A join is only
  cleared if you said its first word and its parting word, with no tap or prompt (study/runs.stet).
- It's proved that a line only counts as said once you've been shown it, and have pressed "Next" or left
  it unmarked with a tap. A line that you've been shown is never hidden again (run.stet).
- It's proved that a run leaves an unfinished recital's text and prompts, and a round's hints, as they
  were (study/runs.stet).

**6. Prompts in a run.**
- It's proved that no step of a run forgets a prompt, nor does a round, a recital or a drill in the
  middle of it. The run fades nothing until it ends. Then a word that was prompted, or tapped in a line
  that you said, is no nearer to fading and is a trouble spot, and the tapped one isn't blank
  (study/runs.stet).
- It's only tested that each word which the prompter shows is recorded, and that a tap marks its word
  until you undo it.

**7. Skipping a line in a run.**
- It's proved that "I skipped it" changes that line's mark and no other (run.stet). Each word of a line
  that you said, with no tap or prompt, is right, is no longer a trouble spot, isn't set back, and gets
  nearer to blank if it isn't there yet (study/runs.stet).
- It's proved that a join begins at the start of each stretch of skipped lines, and nowhere else (run.stet).
- It's only tested that "Next" does count a line as said, that a stretch makes just one join, and where
  that leads. So are a run's lines, its cue, its fading at a recital's pace, its clock, its hesitations,
  and which run's time is kept.

**8. The card.**
- It's proved that a word is a trouble spot as soon as it gets a hint, a prompt or a miss, though a tap
  only counts when its run ends. It stays one until you type it from nothing, or say it in a run
  (study/rounds.stet, study/recitals.stet, study/runs.stet, memory.stet).
- It's proved that each join which a recital or a run reports is a trouble spot too. A later one only
  clears it if its results have its first word and its parting word right, with no prompt, no jump from
  either, and no extra word just before either (joins.stet). Where the two ways share only their first
  word, the proofs here and under rule 5 take that for the parting word.
- It's proved that the card's prompts have at most 80 words, counting their directions but not the title.
  The card has every trouble spot, unless it has over 64 of the passage's own words and the page says
  that some were left off. It always has the first five joins. For a join, what's proved to be there is
  its parting word (card.stet).
- It's proved that each spot has the word before it as a cue. The card reaches no more than 3 words
  before a troublesome word and 2 after, or 15 before a parting word and 3 after (card.stet).
- It's only tested that reciting through a join does clear it, that a wrong turn shows in the results as
  a jump or as extra words, and that an extra word after a single shared word keeps the join.
- It's only tested which of the other spots get the room, what the exact cues are, how many spots are
  said to be left off, and which directions are on the card. So is that each word is written out just
  once, that the screen, the paper and the copy all have just that text, and that the prompts are the
  same with directions as without.

**9. Edits.**
- It's proved that an edit finishes any run, and then matches as many old words as it can with new ones
  that sound the same. Each keeps its fading, hint and prompt, and the other new words start afresh. So
  a word that's in both texts just once never loses them (study/edits.stet).
- It's only tested which copy of a repeated word gets which record, even where brackets cut one copy. So
  it's only tested that a line which you leave as it was keeps its own.
- It's only tested that an edit to the words keeps your joins and your part. What's proved is that if a
  join's new place is found, it's kept with its count of right answers. Where two become one, that has
  the count of one of them (joins.stet).
- It's only tested that the editor saves just what you changed, and asks before it replaces another
  tab's text.
- It's proved that when an old saved passage gains its "&"s or loses its directions' words, its text is
  the same, and each word that's matched keeps its record (study/upgrades.stet). It's only tested that
  every word which stays is matched with itself, and which joins are kept.

**10. Stage directions.**
- It's proved that every direction in a text is found, and that nothing else is taken for one
  (directions.stet).
- It's only tested that directions between words change no result, put no word on the card, and cause no
  miss in Practice, whether you type them in their brackets or leave them out.
- It's proved that an edit which leaves the same words in the same order finishes any run, and then keeps
  each word's fading, hint and prompt, the joins, and the time beside "Start" (study/edits.stet).
- It's only tested that adding, changing or removing a direction does leave the same words, that each
  join keeps its own count of right answers, and that you stay on your part.

## The other rules, and the limits

### The passage and its title

A passage has up to 2,500 words, in a language that has spaces between them. One with no title is named
by its first five words, or all of a shorter one, in the list of passages and on the card. Where the
title is just those words, even with other capitals or punctuation, the heading and the browser's tab
say "Your passage", so as not to give them away, and the title follows an edit to them.

**Limits**
- "।", "…" and a full stop before a no-break space end no sentence, so such a paragraph is one line and
  is never cut into parts.
- With the longest passage, checking a recital, saving an edit or a prompt near the end holds up the
  page for a second or two, and for longer if most of the words can be read in two ways.
- One click deletes a passage, and "Undo" lasts about ten seconds. After that, its text and progress are
  gone. An unsaved edit to it in another tab is lost at once, even if you do press "Undo".

### What counts as the right word

These rules are the same in Practice, Recite and Joins.

- Capitals, accents and punctuation don't count, and a small typo inside a word of five letters or more
  is forgiven.
- Where the passage has a hyphen, a full stop or a colon between letters or digits, you may type it,
  leave it out, or type a space for it. So "brother-in-law", "brotherinlaw" and "brother in law" are all
  right, as is "7 30" for "7:30". You may also type one in place of a space, or inside a word that the
  passage closes up, as in "co-worker" for "coworker".
- Such an answer counts as the pasted spelling does, for the marks, the prompter, the fading, the joins
  and the card. "Wi-Fi" is still two words, each with its own blank and its own hints.
- A space that stands for no mark does count, so "a part" isn't "apart". Nor is "two" "2".
- "&" is the word "and", in the passage and in what you type, with or without spaces beside it. It's
  counted, fades and must be said like any word, and still shows as "&".

**Limits**
- A forgiven typo may spell another word, so "martial" passes for "marital". One that spells another
  word of the passage, or could be for two of them, is only forgiven if the words around it show its
  place. Beside a skipped line or a slip, it can be marked wrong.
- Some punctuation does count. "ohana" isn't "ʻOhana", "1,2,3" isn't "1, 2, 3", "rock n roll" isn't
  "rock'n'roll", and "brother" isn't "bro-" with "ther" on the next line. A Persian word needs its
  zero-width non-joiner.
- A dash, or a mark with other punctuation beside it, counts as a space. So "U.S.-led" may be typed
  "us led" or "us-led", but not "usled".
- Where the passage has the same letters in two ways, such as "am" and "a.m.", their place decides
  which you meant. Said out of place, they count as you typed them.

### Practice and the fading

- A word that you miss comes back, and one that has given you trouble fades more slowly. ↓ gives a hint.
- The start of a word, such as "co-" or "7 ", waits in the field for the rest. Enter has it judged as it
  stands.
- A round, a recital and a run are separate attempts. So a word that's hinted or prompted in one that's
  unfinished can fade in another.

**Limits**
- A wrong word that a skipped line could explain is held back, but isn't a miss, even if you did forget
  the blank. That goes by what you've typed since you opened the tab or the part. Nor is it a miss to
  begin the line again, to type another of its words while the blank is a letter that shows, or to
  change a held word in place.
- If you leave Practice in mid-round and come back, a wrong word that the passage has earlier can leave
  the field with no miss.
- Mistyping a word that's on show is a miss for the next blank. Typing one that's on show can also fill
  a later blank with the same word, which then counts as got on your own.
- A miss in an unfinished round still counts after any number of right recitals.

### Recite

- The page marks your slips, and draws each place where you skipped a line or slid into a similar phrase.
- The *closing word* is the last of the chosen part, or of the passage if you've chosen all of it. If the
  last word that you type would be wrong or extra, but is the closing word and you haven't yet said that,
  it's right. What you passed over is skipped or dropped, and you didn't stop early. But if you recite
  Part 1 and end on the whole toast's "cheers", that's a wrong word.
- If you reach the end, go back for words that you left out, and stop short, there's a join where you
  left them out, however few they are. If you begin the line again and finish it, you've only corrected
  yourself.

**Limits**
- Some recitals can be read in two ways. If you end on a wrong word that happens to be the closing one,
  such as "you", the page reports a jump that you didn't make. Any other last word after a jump from
  mid-line is usually taken for a wrong word.
- If you end by going back for only a word or two, or jump to only the last few before you go back,
  those may be marked as extra there and dropped in their place. You still get the join, if they're
  just the passage's words, with no "um" among them.
- A wrong word stands for one word, so "hifi" for "Wi-Fi" is one wrong and one dropped. Just after a
  skipped line, with only a word or two to follow, that can be read as extra, or as stopping early.
- The word count under a recital counts what you've typed, so there "wifi" is one word.
- The results of a recital, or of a run, are only shown until you leave its tab.

### The prompter in Recite

- "Prompt me" gives the next word if you dry up. Where what you've typed fits two places ahead equally
  well, it takes the nearer.
- When you type a word that it has just given, that counts as prompted, in whichever line the results put
  it. If the prompter meant another copy of the word, that's held back too.
- A prompt lapses once you've gone on three words past it and finished a line.

**Limits**
- The prompter takes half a word, an "um" in mid-line or a jump from mid-line to the closing word for a
  wrong word, and gives the next one.
- After a slip, it can take you for being in a similar phrase that's far ahead, or outside the chosen
  part. It then says that you've reached the end, or gives a word from there, which goes on the card.
- If you rub out words from before a prompt and type others, the copy of its word that's nearest to where
  you were counts as prompted.

### Aloud

"Start" takes you through the lines of the chosen part. The line is hidden, and your only cue is the last
one that you said in this run. Say it, and press "Show the line". Then tap any words that you got wrong
and press "Next", or press "I skipped it". A second tap undoes the first.

- "Prompt me" gives the hidden line a word at a time. "Previous line" reopens the line before, with its
  marks.
- "Next" on a skipped line that's reopened counts it as said, and the page says so. That's the way to
  take a skip back. To keep the skip, press "I skipped it" again.
- Space presses "Start", "Show the line" and "Next", unless you've tabbed to another button.
  Shift+Tab goes back through the line's words, and Enter marks one.
- A run ends after its last line, or at "Finish here". Choosing another part or saving an edit, even to
  the title alone, ends it too, and shows no results. A reload or another tab only pauses it.
- However a run ends, an unmarked line with a tapped word counts as if you had pressed "Next". Other
  lines that you haven't marked are untried and make no join, though their prompts count.
- A run then counts as a recital does for the fading, the joins and the card. A tapped word is wrong,
  and the rest of its line is right. Lines skipped together make one join, to the next line that you
  said, or "You stopped early" if there's none. Taps in a skipped line don't count.
- A run takes a word as far as blank. One that's already by heart stays so, unless it's tapped or prompted.
- A clock runs while a line is hidden, but not while you're in another tab, of the page or the browser,
  or in the editor. The results give the total, rounded down, and list each line that you said which
  took more than 3 seconds plus 1 for each word. Hesitating changes no record.
- Beside "Start" is the time of your latest run through the whole passage with no line skipped, until
  an edit changes its words. Capitals, accents, punctuation, line breaks and directions aren't such a
  change.

**Limits**
- A double click on the last "Show the line" also presses "Next", so the run ends before you can mark
  that line.
- "Word perfect!" doesn't mention prompts in a line that you left unmarked, though they reach the card.
- A reload can lose a quarter of a second from a run's clock.

### Joins and the card

- You drill each join until you get it three times in a row. Similar phrases are asked from both sides.
- A join is cleared when you recite through it with no prompt. Any extra word just before its first word
  or its parting word keeps it, even "um", though that makes no new join.

**Limits**
- A join at the start of a later part is only cleared by a recital or a run of the whole passage, and the
  page doesn't say so.
- Where a join's two ways share only their first word, getting the second one wrong doesn't keep it.
- If you slide into a similar phrase and catch yourself within about three words, those are only extra
  words, and make no new join. But beginning a line again can make one, if you had just said a phrase
  that's in the passage twice.
- Where a line is said three times running, a drill can show the same cue twice and want two answers.
- Only the screen says that the card leaves off some trouble spots, and not the printed or copied card.

### Stage directions

A direction, such as "[pause for laughs]", runs from "[" to the next "]" on the same pasted line. A "["
with no such "]" is punctuation, and what's in round brackets is spoken.

- It has no words. It's never counted, faded, asked for, hinted or tapped, and isn't part of a default
  title. It's never a line to say, and doesn't end a sentence or a paragraph. A text that has only
  directions is refused.
- It shows in italics in Practice and the results, and with its line in Aloud, once that's shown. One
  that has a line to itself, or is between two sentences, goes with the line before. The prompter,
  Joins and the drawing of a jump give only the words.
- One that falls between two words of a prompt is on the card too, cut to its first six words. One
  just before or after a prompt isn't, and by itself it puts nothing on the card. Directions get what the
  prompts leave of the card's 80 words, earliest first, so a later one may be cut shorter or left off.
- A direction that you type in its brackets is ignored. Without them it's extra words. In Practice, if
  the passage has directions, what follows a "[" waits in the field for the "]", or for Enter.
- To put brackets round words in an edit is to cut those words. To take them off is to add new ones.

**Limits**
- A direction in the middle of a word makes it two new words, which start afresh, as a hyphen does. You
  may still type "unbelievable" for "un[beat]believable", but "Priya's" is marked wrong for
  "Priya[smile]'s", even with a space before the "[".
- A direction on the blank line between two paragraphs joins them, and so can change the parts. A
  recital that's under way is then checked against other lines, and may get a join.
- If you put brackets round one of two identical lines that are side by side, and in the same edit change
  a word or another direction, the one that's left gets the first one's progress.
- If a line has a stray "[", a direction that you add after it begins there, and cuts the words between
  with no warning.

### Editing

- You can edit the text without losing your progress. A line that you leave as it was keeps its own
  fading and trouble spots, even if it moves. Identical lines are told apart by the lines around them.
  Where that can't be done, the first is the old one.
- Saving changes only what you changed in that editor, be it the title, the text or both. If you changed
  the text, and another tab has too since the editor opened, you're asked before it's replaced. If you
  decline, nothing is saved, and your draft stays in the editor.

**Limits**
- An edit keeps a join for as long as both its lines have one of their old words left in them. But one
  inside a line goes if you cut what you skipped, and a line that's moved and mostly reworded in one
  edit counts as cut.
- Changing "Wi-Fi" to "WiFi" makes a new word.
- A word that's cut in one place and added in another has moved, and keeps its record. So a rewritten
  line's "the" can be blank at once.
- The page asks before you leave a new passage or an edit unsaved, but keeps no draft of it.

### Passages that an older page saved

- A passage that was saved while "&" was punctuation gains it as a new word when the page opens. One that
  was saved while directions were words loses those, and any join that was only over a direction.
- Its other words keep their progress, and it keeps the time beside "Start". A run that was under way is
  finished, as it is by an edit.

**Limits**
- If counting its "&"s would take a passage over 2,500 words, they stay punctuation, and are extra if you
  type them, until you edit it down to the limit. Its directions stay words until then too, as they do
  until you edit a passage that has no other words.
- A saved join doesn't say what you were reciting. One where you stopped at a direction that ends a
  part goes if any part is chosen, and stays if the whole passage is. A join that only directions caused
  can stay too, until you recite through it.
- A tab that still has an older page loses what that page didn't have, if it saves the passage. That may
  be an unfinished run, the time beside "Start", or where in a recital you were given a prompt. If it's
  from before there were directions, it also makes words of them again in a passage with "&" in one.
  Close that tab, and reload.

## For its next programmer

    stet prove --thorough
    stet test --thorough  # some tests need Chromium
    stet release          # writes a site that works from any folder to site/dist

The code is in site/src. Tests are beside the file that they're about, and share helpers.tests. In the
code, a `Fork` is the place of a join, and a `Join` adds its count of right answers.

| To change | Look in |
|-|-|
| how text is cut into words, lines and parts | words.stet, directions.stet, spelling.stet, passage.stet |
| how a recital is aligned with the passage | recital.stet, script.stet, align.stet, marks.stet |
| the verdicts on its words, and its wrong turns | report.stet, detours.stet |
| the prompter, and which words count as prompted | prompter.stet, whisper.stet |
| the drills, and what clears a join | fork.stet, joins.stet |
| the fading, Practice, Aloud or the card | memory.stet, turn.stet, typist.stet, run.stet, card.stet |
| what an edit keeps | matching.stet, counterparts.stet, pairing.stet, revision.stet |
| what's saved, and each change to it | study.stet, study/, shelf.stet |
| how an old saved passage opens | study/upgrades.stet |
| what's drawn | app.stet, views/ |

The page uses Stet's look, icons, tabs, dialog and toasts. It leaves out two parts that might fit.
extra/diff_view makes its own comparison of two texts, and the marks here have to be those of the
proved alignment, with its jumps. widgets/shortcuts is for a page's commands, and the few keys here
belong to one field, or in Aloud to one button, where Space depends on what has the focus.
