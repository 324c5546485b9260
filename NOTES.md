# Notes

## Open questions about the spec
- **Should an old quotation lose its notes by itself?** It has to open as it was, so "(pause)" and
  "Inc," stay in print, with no warning, until that quotation is edited.
- **Is an initial a known abbreviation?** It's taken for one, as it is in finding sentences. So a
  closing comma gives "John F.,", but also "Plan B.,".
- **Should a file that has only notes be imported?** Import was to get no stricter, but there's
  nothing in it to quote, so it's refused as having no speech. One that's already in a story opens.

## Rules that must always hold
1. Nobody is quoted as saying what they didn't. Every word outside brackets is in the transcript, in
   the same order, and from the one speaker.
2. No cut is hidden. Only a transcriber's note can be left out of the inside of a quotation without
   an ellipsis.
3. When I put the original words back, the marks that I no longer need go away.
4. I'm warned whenever a cut removes a listed word from a sentence that I quote, even an interrupted
   one, and whenever a quotation joins distant remarks.
5. The fact-checker's sheet has every quotation, exactly as it's printed, beside the source around it.
6. I don't lose my writing, and a saved quotation stays tied to the words that I pulled. A story
   that an earlier version saved opens with every quotation printed as it was.

## Other rules
Quotations
- A quotation's original is the whole sentences that it touches, and all that's between them. Pulling
  part of a sentence counts as cutting the rest.
- A sentence ends at its `.`, `?` or `!`, or where others say more than ten words before its
  speaker's next. It goes on past an initial, a title or a common abbreviation, and past a number or
  a capitalized or quoted word if a small letter or a digit follows, as in "Yahoo! staff" or "No.
  5". That's so across an interruption too, and an interrupter's own sentence goes on in the same
  way.
- A quotation that was saved with part of a sentence as its original gets the rest when it's opened.
- A trimmed start or end has no ellipsis, but is still checked for listed words.
- A bracketed word that stands in for a cut one keeps its ellipsis.
- Remarks are distant if more than 40 words, any of another speaker's, or a jump in time came
  between them. A join has one warning, which names the times of its jumps if that's its only fault.
  A jump adds no ellipsis.
- A time on a label or in a note is a jump if it's earlier than the one before, or later by more
  than two minutes plus a second for each word that anyone spoke between them. Two parts are minutes
  and seconds. Fractions count, a fourth part (frames) doesn't, and a time that can't be read is
  skipped.
- A selection that crosses turns quotes only the speaker of the word where it was started.
- A quoted word is cut whole, with its punctuation. A quotation always keeps at least one.
- Brackets can't be typed or pasted into a quotation.
- A comma or a full stop that's typed after the last word replaces its `.`, `,`, `;` or `:` with no
  brackets, and needs none after `%` or after an apostrophe that follows a letter. A title, an
  initial or a known abbreviation keeps its dot before a comma, and gets no second full stop. Any
  other punctuation that's typed is bracketed, and no other, such as `?`, `!` or `%`, is ever
  replaced.
- Retyped words are restored at the next space, or when the cursor leaves them, if they repeat the
  start or the end of the cut, apart from an interruption of their sentence. Case has to match,
  punctuation may be left off, and a straight apostrophe matches a curly one. Words from the middle
  of a cut stay in brackets, and can be restored with Ctrl-T. Last words that are retyped with a
  closing comma or full stop are restored when the cursor leaves them.
- A listed word is found whatever its case, its punctuation or the shape of its apostrophe, and at
  the start of a contraction such as "nobody's".
- A warning never blocks an edit or an export. A listed word in brackets doesn't lift one, and
  another speaker's listed words don't raise one.
- The panel has up to four rows for warnings. If they need more, its last row says how many aren't
  shown in full, and the sheet has them all.

Transcripts
- A line names a speaker if what's before its colon is capitalized, or is a name that's been used.
  Names are compared without case, and otherwise have to be spelled alike to be one speaker.
- A transcript is refused if a line begins with words and a colon that may or may not be a label.
  An indented name is unclear too, and so is one like "No. Bo" in which a sentence ends, unless it's
  known or is all in capitals.
- Such words count as speech only if a sentence ends among more than 20 of them, or if they start
  in small letters, carry on an unfinished sentence from the line above, and are indented or more
  than six. A colon with a backslash before it is always speech, and the backslash is dropped.
- A label looks wrapped if the line above it has 45 characters or more and stops in mid-sentence.
  It's then refused, unless it's in capitals, has a time, or is spelled the same way on another turn.
- It's also refused if a colon in the middle of a line follows a speaker's name or two words in
  capitals, or is in brackets that don't begin with a small letter. So is one whose sentence up to
  there is in capitals, or is a speaker's name or several capitalized words, perhaps with a
  description after a comma or a bracket.
- It's refused too if a line may begin a turn but has no colon. That's one that's only a name and a
  time, or begins with `>>`, with `Q.` or with a speaker's name in capitals. A speaker's name in any
  case counts if it's alone, or before a semicolon, a dash or a tab.
- Other colons needn't be escaped, so some layouts can still break rule 1. README.md lists them.
- A subtitle file is read like any other, so its cue numbers and unbracketed times are speech.
- Lines before the first speaker are a heading, and aren't imported. But if the last of them is just
  a time in brackets, it's the time of a first turn that has none.
- A transcriber's `[ ]` become `( )`, and `…` becomes `...`, so those marks are always the writer's.
- A transcript that has changed is added as a second one, such as "ana.txt (2)". Existing quotations
  stay tied to the first.

Transcribers' notes
- A note needn't have spaces around it, and may have them inside its brackets. One that's straight
  after another opening bracket, as in "((laughs))", is read as speech.
- A time in a note has two digits below 60 after each colon, so "(3:1)" is speech.
- Punctuation straight after a note goes to the turn's word before it. If there's no such word, or
  it ends in `.`, `,`, `;`, `:`, `?`, `!` or a dash already, the punctuation stays with the note. A
  closing quotation mark or bracket goes to the word either way.
- A turn that's only a note doesn't count as someone speaking.

The sheet
- It shows at least 50 words of the transcript on each side of an original, where there are that many.
- Prose in double quotation marks is listed as having no source.

Saving
- Only one editor can have a story open. Ctrl-C quits as Ctrl-Q does.
- A quotation that was saved by the first version prints as it did, with any notes and its old
  ending, until it's edited. Any edit, even Ctrl-O, brings it under today's rules, unless it quotes
  nothing but notes. Its warnings are today's from the start.
- A story.json that's damaged, or whose quotations don't match their transcripts, is refused and
  left as it is.
- A new story isn't started in a folder that already has an article.txt or a fact-check.html. After
  that, both are overwritten at each export.
- Ctrl-S always writes story.json, over anything that another program has put there. Quitting
  writes it if it's missing, or if there are changes to save.
- If a save fails, the editor says so and keeps trying. Quitting after that prints the article.
- Undo doesn't reach back past the opening of the story. What's undone can be redone until the next
  edit, wherever the cursor is moved.
