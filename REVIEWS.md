# Reviews

Each review is of the commit that it names. The owner has since settled all their questions. README.md's
Limits has those that a user could meet, and the bugs that remain: the first review's 3, 4 and 5, and the
second's 4.

## 2027-01-08, of 5724e69

I read the code and its claims, and tried the built page in Chromium, and its functions by `stet eval`.
That covered all five tabs; skips, repeats and jumps; a direction before each word of the samples; a
drill for every pair of places in two of them; edits; odd punctuation and other scripts; two tabs;
reloads; delete and undo; and passages saved by the build from before directions (24713db). Nothing
panicked, and I broke no claim. At 2,500 words, no step took over 3 seconds.

A slash is a line break. The rhyme is "One, two, buckle my shoe; / Three, four, shut the door; / Five,
six, pick up sticks." The toast is the sample, "A wedding toast".

### Bugs, worst first

I saw each of these in Chromium.

1. **Rewording a line erases a join, and takes it off the card.**
   - Input: recite the rhyme without line 2, which makes a join. Edit that line to "Now shut it;".
   - Right: the join stays. README.md says that an edit keeps one "for as long as both its lines have a
     word left in them".
   - Seen: no join, and "Nothing on your card yet", with no warning. It's the same for "Three doors;"
     and "[Three, four,] shut [the door];". In the toast, skip "When I left home…", and edit the next
     line from "That one was free." to "Free of charge.". That join goes too, though the line that he
     skipped wasn't touched.

2. **An editor that's open in a second tab undoes an edit, and loses its progress.**
   - Input: open the rhyme in two tabs, and press "Edit" in B. In A, add "Seven, eight, lay them
     straight", save, and recite it all, for 20 blank. In B, change only the title, and save.
   - Right: the new line stays, or he's asked. He didn't change the text in B.
   - Seen: both tabs have the old 15 words. The line and its progress are gone, with no warning or undo.

3. **Adding a direction can cost the progress of a repeated line.**
   - Input: "Hip hip hooray! / Hip hip hooray! / To the bride." In a run, skip line 1 and say the rest,
     for 3 showing and 6 blank. In one edit, put brackets round line 1, and add " [bow]" at the end.
   - Right: 6 blank, as there are without " [bow]". Brackets cut the words inside them, and adding a
     direction never costs progress (TICKET.md).
   - Seen: 3 showing and 3 blank. Line 2 has the record of the line that was cut, and has lost its own.

4. **In Practice, a wrong word is no miss once he has left the tab and come back.**
   - Input: recite the rhyme, so that it's all blank. In Practice, type "one two buckle my shoe three
     four shut ". Open Card, go back, and type "my " for "the". Then finish the round.
   - Right: "It isn’t “my”" and a miss, as when he stays on the tab. README.md says that a wrong word
     is a miss but for the cases under Limits, and this is none of them.
   - Seen: "my" leaves the field with no message. The round is "15 of 15 on your own", and "the" becomes
     by heart.

5. **Leaving a direction unsaid is a fault if it's before an apostrophe.**
   - Input: "Here is to Priya[smile]'s mother", recited as "Here is to Priya's mother". A space before
     the "[" makes no difference.
   - Right: "Word perfect!". Leaving a direction unsaid is never a fault (TICKET.md), and README.md lets
     him type a word whole when there's a direction inside it.
   - Seen: 4 of 6 right, 1 wrong and 1 dropped, and it goes on the card. Practice refuses "Priya's".

### For the owner to decide

I saw each of these too. They look deliberate, or README.md names them, but they could hurt him. I've
left out the questions that you've already settled.

1. **A join at the start of a part can't be cleared in that part.** In the toast's Part 2, skip "Then
   along came Sam.". A recital of Part 2 is then "Word perfect!", but the join stays on the card. It
   takes the whole passage to clear it, and nothing says so. Should the part that made it clear it?
2. **A direction typed on the blank line between paragraphs changes the parts.** Type all of the toast's
   Part 2 in Recite, put "[pause]" on the blank line above it, and check the recital. "Part 2" is still
   chosen, but is now other lines, so he gets a join, "You jumped back to an earlier line". Should such
   a line keep the paragraph break?
3. **An old passage can keep a join that only its directions caused.** The old page made one for a right
   recital of "[Tap the glass] Good evening. [wait for quiet] / I am Theo, the little brother.". It
   opens as "You skipped a line", with "Good evening." on the card. And if he stopped at a direction
   that ends Part 1, and then chose the whole passage, it opens with "You stopped early". One more
   right recital should clear either. Is that enough?
4. **Two ways of adding a direction do cost progress,** against the ticket's rule. "un[beat]believable"
   starts afresh as two words. Adding " [smile]" to "Raise your [glasses to the bride" cuts four of
   its six words, with no warning. Are those exceptions all right?
5. **A double click on the last "Show the line" also presses "Next".** The run ends as "Word perfect!"
   and is counted, and he can't go back to mark that line.
6. **"Word perfect!" can hide a prompt.** In a run of the rhyme, say line 1, take two prompts on line 2
   and press "Finish here". The prompts reach the card, but the results don't mention them. And a
   tapped word isn't on the card until its run ends, though a prompted one is at once.
7. **A full card doesn't say so on paper.** "The card leaves off 3 trouble spots" is only on the screen.
8. **Some prose isn't cut into sentences.** "।", "…" and a full stop before a no-break space end none.
   So a Hindi paragraph of 40 sentences is one part, and "Line 1 of 1" in Aloud.

## 2027-01-08, second review, of 6ca7d88

The code is the same, so the bugs above stand, and aren't repeated. I looked where that review didn't.
In the samples, a vow, a song, a blessing with a refrain and a reading, I tried a slip, a stop and a
restart at every word; prompts after skips and slips; slides that he corrects; and edits that cut, move
or add a line. In Chromium I tried real keys, swiped words, a phone, printing, storage that's refused,
a frozen tab, Back, and a paste of 120,000 words. Nothing panicked, and I broke no claim.

A slash, the rhyme and the toast are as above. The toast's Part 2 is "Then along came Sam. / I knew it
was serious when Nora shared her fries. / I knew it was forever when Sam drove all night for her. / At
last, somebody is checking for her monsters."

### Bugs, worst first

I saw each of these in Chromium.

1. **A join is cleared by a recital that takes the same wrong turn, if he soon catches himself.**
   - Input: recite the rhyme without line 2, which makes a join. Then recite "one two buckle my shoe
     five six three four shut the door five six pick up sticks".
   - Right: the join stays. README.md says that a recital only clears it if you "don't go astray" there.
   - Seen: "15 of 15 words right" and 2 extra, "No joins to drill", and "You don’t need a card". With
     "five six pick" it stays. In the toast, three words aren't enough: "When we were small, she was the
     one who drove all night checked under my bed…" clears the join from "who" to "drove", and makes
     none if it's his first try.

2. **After a skipped line, a word that he was prompted for fades, even to by heart.**
   - Input: recite Part 2 once, so that it's all blank. Recite it again, skipping "Then along came Sam.".
     Type "I knew it", press "Prompt me", which gives "was", and go on from "was serious" to the end.
   - Right: that "was" doesn't fade. A word that needed a hint doesn't on that attempt (SPEC.md).
   - Seen: it becomes by heart. The "was" of the next line, which he said unaided, is marked as prompted,
     is held back, and goes on the card in its place. With no skip, the right one is held back.

3. **Adding a line can take the progress of the next one, which he didn't touch.**
   - Input: recite Part 2, so that it's all blank. After "Then along came Sam.", add the line "I knew it
     was love when he learned to cook.".
   - Right: the new line shows, and the old ones stay blank. The editor says "The words that you keep
     stay as faded as they are", and nothing was cut, so nothing has moved.
   - Seen: the new line begins with four blanks, and "I knew it was" shows again in the "serious" line.
     If he had missed that line's "was", the card now has the new line's "was" in its place.

4. **A drill can ask the very same question twice, and want different answers.**
   - Input: three lines of "For he's a jolly good fellow,", and then "And so say all of us!". Recite it
     with just two of the three. In Joins, answer "for he's a", press "Next", and answer the same.
   - Right: the cue tells the two places apart, since telling them apart is what the drill is for.
   - Seen: both cues are just "For he's a jolly good fellow, For he's a jolly good fellow,". The first
     answer gets "That’s the way." The second gets "That’s the wrong turn again", and ends his streak.

### For the owner to decide

I saw each of these too. They look deliberate, or could be read in two ways, but they could hurt him.

1. **The prompter can send him far from his place.** In "Stopping by Woods", "whose woods are" gets
   "lovely," from the last stanza, which goes on the card. In the toast, after skipping "Then along came
   Sam.", "I knew it was" gets "forever", so he skips another line. If he skips the line before the first
   of three refrains, and says the refrain, he's told "You’ve reached the end.". Should it prefer the
   nearest place?
2. **The prompter follows a slide out of the chosen part.** In Part 2, "…Sam drove all night with a pot"
   gets Part 1's "of", which goes on the card. In Part 1, "…who drove all night for her" gets "You’ve
   reached the end.", and no word. Should it bring him back to where he slid?
3. **Beginning a line again can make a join.** In Part 2, "…at last somebody is checking for her at last
   somebody is checking for her monsters" is "You jumped between similar phrases", and goes on the card.
   Begun again one word sooner, it's "Word perfect!". Is that only correcting himself?
4. **In Practice, a word on show can fill a blank that he hasn't come to.** Fade the toast once, and type
   all of it. At "She charged a", the blank in "a visit" fills too, and counts as got on his own.
5. **A miss in an unfinished round never lapses.** With the rhyme all blank, type "won " in Practice, and
   then recite it twice, for 15 by heart. Type it all right in Practice. That's "14 of 15 on your own",
   and "One" goes back to an initial and onto the card. Should a right recital end the old round?
6. **One click deletes a passage, and "Undo" lasts about ten seconds.** After that its text and progress
   are gone. An unsaved edit to it in another tab is lost at once, even if he does press "Undo".
7. **Some punctuation does count.** These right recitals are marked down: "ohana" for "ʻOhana", "1,2,3"
   for "1, 2, 3", "rock n roll" for "rock'n'roll", a Persian word without its zero-width non-joiner, and
   "brother" for "bro- / ther", as it's pasted from a PDF.
