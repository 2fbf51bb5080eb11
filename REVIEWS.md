# Reviews

## 2027-01-08, of 5724e69

I read the code and its claims, and tried the built page in Chromium, and its functions by `stet eval`.
That covered all five tabs; skips, repeats and jumps; a direction before each word of the samples; a
drill for every pair of places in two of them; edits; odd punctuation and other scripts; two tabs;
reloads; delete and undo; and passages saved by the build from before directions (24713db). Nothing
panicked, and I broke no claim. At 2,500 words, no step took over 3 seconds.

A slash is a line break. The rhyme is "One, two, buckle my shoe; / Three, four, shut the door; / Five,
six, pick up sticks." The toast is the sample, "A wedding toast".

### Bugs, worst first

I saw each of these in Chromium.

1. **Rewording a line erases a join, and takes it off the card.**
   - Input: recite the rhyme without line 2, which makes a join. Edit that line to "Now shut it;".
   - Right: the join stays. README.md says that an edit keeps one "for as long as both its lines have a
     word left in them".
   - Seen: no join, and "Nothing on your card yet", with no warning. It's the same for "Three doors;"
     and "[Three, four,] shut [the door];". In the toast, skip "When I left home…", and edit the next
     line from "That one was free." to "Free of charge.". That join goes too, though the line that he
     skipped wasn't touched.

2. **An editor that's open in a second tab undoes an edit, and loses its progress.**
   - Input: open the rhyme in two tabs, and press "Edit" in B. In A, add "Seven, eight, lay them
     straight", save, and recite it all, for 20 blank. In B, change only the title, and save.
   - Right: the new line stays, or he's asked. He didn't change the text in B.
   - Seen: both tabs have the old 15 words. The line and its progress are gone, with no warning or undo.

3. **Adding a direction can cost the progress of a repeated line.**
   - Input: "Hip hip hooray! / Hip hip hooray! / To the bride." In a run, skip line 1 and say the rest,
     for 3 showing and 6 blank. In one edit, put brackets round line 1, and add " [bow]" at the end.
   - Right: 6 blank, as there are without " [bow]". Brackets cut the words inside them, and adding a
     direction never costs progress (TICKET.md).
   - Seen: 3 showing and 3 blank. Line 2 has the record of the line that was cut, and has lost its own.

4. **In Practice, a wrong word is no miss once he has left the tab and come back.**
   - Input: recite the rhyme, so that it's all blank. In Practice, type "one two buckle my shoe three
     four shut ". Open Card, go back, and type "my " for "the". Then finish the round.
   - Right: "It isn’t “my”" and a miss, as when he stays on the tab. README.md says that a wrong word
     is a miss but for the cases under Limits, and this is none of them.
   - Seen: "my" leaves the field with no message. The round is "15 of 15 on your own", and "the" becomes
     by heart.

5. **Leaving a direction unsaid is a fault if it's before an apostrophe.**
   - Input: "Here is to Priya[smile]'s mother", recited as "Here is to Priya's mother". A space before
     the "[" makes no difference.
   - Right: "Word perfect!". Leaving a direction unsaid is never a fault (TICKET.md), and README.md lets
     him type a word whole when there's a direction inside it.
   - Seen: 4 of 6 right, 1 wrong and 1 dropped, and it goes on the card. Practice refuses "Priya's".

### For the owner to decide

I saw each of these too. They look deliberate, or README.md names them, but they could hurt him. I've
left out the questions that you've already settled.

1. **A join at the start of a part can't be cleared in that part.** In the toast's Part 2, skip "Then
   along came Sam.". A recital of Part 2 is then "Word perfect!", but the join stays on the card. It
   takes the whole passage to clear it, and nothing says so. Should the part that made it clear it?
2. **A direction typed on the blank line between paragraphs changes the parts.** Type all of the toast's
   Part 2 in Recite, put "[pause]" on the blank line above it, and check the recital. "Part 2" is still
   chosen, but is now other lines, so he gets a join, "You jumped back to an earlier line". Should such
   a line keep the paragraph break?
3. **An old passage can keep a join that only its directions caused.** The old page made one for a right
   recital of "[Tap the glass] Good evening. [wait for quiet] / I am Theo, the little brother.". It
   opens as "You skipped a line", with "Good evening." on the card. And if he stopped at a direction
   that ends Part 1, and then chose the whole passage, it opens with "You stopped early". One more
   right recital should clear either. Is that enough?
4. **Two ways of adding a direction do cost progress,** against the ticket's rule. "un[beat]believable"
   starts afresh as two words. Adding " [smile]" to "Raise your [glasses to the bride" cuts four of
   its six words, with no warning. Are those exceptions all right?
5. **A double click on the last "Show the line" also presses "Next".** The run ends as "Word perfect!"
   and is counted, and he can't go back to mark that line.
6. **"Word perfect!" can hide a prompt.** In a run of the rhyme, say line 1, take two prompts on line 2
   and press "Finish here". The prompts reach the card, but the results don't mention them. And a
   tapped word isn't on the card until its run ends, though a prompted one is at once.
7. **A full card doesn't say so on paper.** "The card leaves off 3 trouble spots" is only on the screen.
8. **Some prose isn't cut into sentences.** "।", "…" and a full stop before a no-break space end none.
   So a Hindi paragraph of 40 sentences is one part, and "Line 1 of 1" in Aloud.
