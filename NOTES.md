# Notes

## Open questions about the spec
None.

## Rules that must always hold
1. Nobody is quoted as saying what they didn't. Every word outside brackets is in the transcript, in
   the same order, and from the one speaker.
2. No cut is hidden. Only a transcriber's note can be left out of the inside of a quotation without
   an ellipsis.
3. When I put the original words back, the marks that I no longer need go away.
4. I'm warned whenever a cut removes a listed word from a sentence that I quote, even an interrupted
   one, and whenever a quotation joins distant remarks.
5. The fact-checker's sheet has every quotation, exactly as it's printed, beside the source around it.
6. I don't lose my writing, and a saved quotation stays tied to the words that I pulled. A story
   that an earlier version saved opens with every quotation printed as it was, even if its
   transcript would now be refused or read differently.
7. No correction of a speaker, or undoing of one, changes how a quotation prints or leaves it quoting
   two speakers.
8. The sheet never hides whom the file gave any words that it shows.
9. One Ctrl-Z undoes a whole replacement, and one Ctrl-Y redoes it.
10. The number that I'm told is the number of replacements that were made.
11. An editor never writes over a story that it didn't read or save.

## Other rules
Quotations
- A quotation's original is the whole sentences that it touches, and all that's between them. Pulling
  part of a sentence counts as cutting the rest.
- A sentence ends at its `.`, `?` or `!`, or where others say more than ten words before its
  speaker's next. It goes on past an initial, a title or a common abbreviation, and past a number or
  a capitalized or quoted word if a small letter or a digit follows, as in "Yahoo! staff" or "No.
  5". That's so across an interruption too, and an interrupter's own sentence goes on in the same
  way.
- A sentence also goes on past three or more spaced dots of one speaker's, a `?` just before a closing
  square or round bracket, and mr., mrs., ms., dr. and prof. in any case. The first and last dots may
  touch a word, so "safe. . . . We" goes on, as "safe.... We" does.
- A quotation that was saved with part of a sentence as its original gets the rest when it's opened.
  Bracketed words that then repeat a cut stay in brackets until it's next edited.
- A trimmed start or end has no ellipsis, but is still checked for listed words.
- A bracketed word that stands in for a cut one keeps its ellipsis.
- Remarks are distant if more than 40 words, any of another speaker's, or a jump in time came
  between them. A join has one warning, which names the times of its jumps if that's its only fault.
  A jump adds no ellipsis.
- A time on a label or in a note is a jump if it's earlier than the one before, or later by more
  than two minutes plus a second for each word that anyone spoke between them. Two parts are minutes
  and seconds. Fractions count, a fourth part (frames) doesn't, and a time that can't be read is
  skipped.
- A selection that crosses turns quotes only the speaker of the word where it was started.
- A quoted word is cut whole, with its punctuation. A quotation always keeps at least one.
- Brackets can't be typed or pasted into a quotation.
- A comma or a full stop that's typed after the last word replaces its `.`, `,`, `;` or `:` with no
  brackets, and needs none after `%` or after an apostrophe that follows a letter. A title, an
  initial or a known abbreviation keeps its dot before a comma, and gets no second full stop. Any
  other punctuation that's typed is bracketed, and no other, such as `?`, `!` or `%`, is ever
  replaced.
- An initial is an abbreviation, so a closing comma gives "John F.,", and also "Plan B.,".
- Retyped words are restored at the next space, or when the cursor leaves them, if they repeat the
  start or the end of the cut, apart from an interruption of their sentence. Case has to match,
  punctuation may be left off, and a straight apostrophe matches a curly one. Words from the middle
  of a cut stay in brackets, and can be restored with Ctrl-T. Last words that are retyped with a
  closing comma or full stop are restored when the cursor leaves them.
- A listed word is found whatever its case, its punctuation or the shape of its apostrophe, and at
  the start of a contraction such as "nobody's".
- A warning never blocks an edit or an export. A listed word in brackets doesn't lift one, and
  another speaker's listed words don't raise one.
- The panel has up to four rows for warnings. If they need more, its last row says how many aren't
  shown in full, and the sheet has them all.

Replacing
- Ctrl-F asks what to find and what to put in its place, replaces the matches, and says how many, as
  in `Replaced 3.` An empty replacement deletes them, and a line break in one becomes a space. It's
  saved like any edit.
- A match is exactly what I typed, within one paragraph as it's printed. It never begins or ends
  between two letters or digits, and an accent is part of its letter. Matches are taken from left to
  right and don't overlap, and what's put in isn't searched again.
- Nor does a match end between the n and the apostrophe of "n't", in any case and with either
  apostrophe. It doesn't end in a digit that a comma or dot and a digit follow, or begin with one that
  follows a digit and a comma or dot. These aren't matches, so they aren't counted as left.
- Only my own words are replaced: prose, even in quotation marks that I typed, and what's inside a
  quotation's brackets. A match that takes in a linked quotation's spoken words or its marks is left,
  and so is one in brackets if the replacement has a bracket. I'm told how many were left, and in
  which paragraphs as the sheet numbers them.
- Replacing in brackets is a finished edit of that quotation. Words that now repeat a cut are
  restored, spaces are evened out and empty brackets go.
- Escape at either question, or an empty first answer, changes nothing. Nor does finding no match,
  which I'm told. Replacing words with themselves counts as an edit.
- The cursor stays beside the text that it was at. If that was replaced, it goes to the end of the
  replacement. A cursor just before a match is at it.
- What I've taken out with Ctrl-K is left as it is.

Transcripts with a name and a colon before each turn
- A line names a speaker if what's before its colon is capitalized, or is a name that's been used.
  Names are compared without case, and otherwise have to be spelled alike to be one speaker.
- A transcript is refused if a line begins with words and a colon that may or may not be a label.
  An indented name is unclear too, and so is one like "No. Bo" in which a sentence ends, unless it's
  known or is all in capitals.
- Such words count as speech only if a sentence ends among more than 20 of them, or if they start
  in small letters, carry on an unfinished sentence from the line above, and are indented or more
  than six. A colon with a backslash before it is always speech, and the backslash is dropped.
- A label looks wrapped if the line above it has 45 characters or more and stops in mid-sentence.
  It's then refused, unless it's in capitals, has a time, or is spelled the same way on another turn.
- It's also refused if a colon in the middle of a line follows a speaker's name or two words in
  capitals, or is in brackets that don't begin with a small letter. So is one whose sentence up to
  there is in capitals, or is a speaker's name or several capitalized words, perhaps with a
  description after a comma or a bracket.
- It's refused too if a line may begin a turn but has no colon. That's one that's only a name and a
  time, or begins with `>>`, with `Q.` or with a speaker's name in capitals. A speaker's name in any
  case counts if it's alone, or before a semicolon, a dash or a tab.
- A line that begins with `Speaker`, a number, a colon and a digit is always refused. That's so in any
  case, indented or after a time, and even above the first turn.
- Other colons needn't be escaped, so some layouts can still break rule 1. README.md lists them.
- Lines before the first speaker are a heading, and aren't imported. But if the last of them is just
  a time in brackets, it's the time of a first turn that has none.

Otter's files and captions
- A file is Otter's if two or more lines are just a name of up to six words, two or more spaces and
  a time. Each begins a turn, and what's above the first is a heading. The name can be in any case
  but has no colon, and the time has no brackets. A last line that begins `Transcribed by` isn't
  speech.
- Captions begin with `WEBVTT`, or with a number and then a line with `-->`. Only a cue's text is
  speech, without its tags and with its escapes decoded. Nothing else is quoted or counted, or leaves
  a mark.
- A code for a control, format, private or unassigned character, or for a line break, isn't
  printable, and stays as it's written. What's decoded can be part of a label or a note.
- The tags are those of WebVTT and SubRip. Anything else in angle brackets, such as `<inaudible>`,
  may stand for speech, and is treated as words.
- A cue's start is its time, for citing and for jumps, and it's cited by the line that has its times.
- Each `<v Name>` begins a turn. Otherwise the speaker is up to six words, in any case, before a
  colon on the cue's first line. A cue with no name is the last speaker's, or else UNKNOWN's.
- A cue's line that begins with `>>`, or a dash and a space, is refused. So is a cue that begins
  like "No. Bo:", where a sentence ends before a speaker's name or capitals.
- After the first cue, text that's in no cue and no NOTE, STYLE or REGION block is refused, naming the
  line, since dropping it could hide a cut. So is a cue with no blank line between it and another cue
  or one of those blocks.
- In both layouts any other colon is speech, unless it follows a speaker's name, or its sentence up
  to there on that line is all capitals. That's refused, and so is a line that may begin a turn but
  has no colon, as above. Notes and `\:` work as in any transcript.
- A sentence in capitals is judged on its own line, so "EPA: no" is refused even after a line that
  ends "I told the".

All transcripts
- Outside captions, once turns have begun, a line is refused if it follows a blank one, is words and
  then a time with no brackets, and doesn't begin a turn. In Otter's text, so is a line that's only
  such a time, whatever is above it. The time is written as in a note, with no punctuation after it.
- A file is refused if a name before a colon has no words or note on any of its turns, which include
  the cues with no name that follow it. In a transcript with colons, such a line above the first
  spoken word is dropped.
- A file that has only notes is refused as having no speech. One that's already in a story opens.
- A transcriber's `[ ]` become `( )`, and `…` becomes `...`, so those marks are always the writer's.
- A transcript that has changed is added as a second one, such as "ana.txt (2)". Existing quotations
  stay tied to the first. So is a caption file that an earlier version read as plain text, or with
  fewer escapes decoded. Otherwise, naming the same file again adds nothing, and keeps its
  corrections.

Putting speakers right
- `s` lists those who have words, in the order that they first speak. It stays open after a renaming.
- `g` gives away just the highlighted words, which are one speaker's.
- A name that the transcript has, in any case, means that speaker and keeps its spelling. The file's
  own names always count. Escape or a blank name changes nothing, and other transcripts are never
  affected.
- Renaming doesn't change a name's case, so renaming ANA to Ana changes nothing.
- A quotation follows its words to their new speaker. A correction that would leave it with two is
  refused, naming its paragraph as the sheet numbers them. One that Ctrl-U can put back counts too.
- Undoing a merge works even if it splits a quotation that's been taken out. Ctrl-U is then refused
  until those words have one speaker again.
- Sentences, warnings and citations follow at once. A sentence that I pulled and then trimmed away
  stays in the original, whoever it's given to.
- If a correction makes bracketed words repeat a cut, they stay in brackets until that quotation is
  next edited.
- A correction is saved, undone and redone like any edit. In a transcript, Ctrl-Z and Ctrl-Y only
  reach corrections, since an edit to the article can't be seen there.
- A turn that's only notes is shown under whoever has most of the words that the file gave its
  speaker. The notes that an old quotation prints go with its words.

Transcribers' notes
- A note needn't have spaces around it, and may have them inside its brackets. One that's straight
  after another opening bracket, as in "((laughs))", is read as speech.
- A time in a note has two digits below 60 after each colon, so "(3:1)" is speech.
- Punctuation straight after a note goes to the turn's word before it. If there's no such word, or
  it ends in `.`, `,`, `;`, `:`, `?`, `!` or a dash already, the punctuation stays with the note. A
  closing quotation mark or bracket goes to the word either way.
- A turn that's only a note doesn't count as someone speaking.

The sheet
- It shows at least 50 words of the transcript on each side of an original, where there are that many.
- Wherever it shows words whose speaker's name differs from the file's, it gives both, as in
  `Ana (in the file: Speaker 3)`. That goes for a quotation's heading too. Giving the words back
  removes it.
- Prose in double quotation marks is listed as having no source.

Saving
- Only one editor can have a story open. Ctrl-C quits as Ctrl-Q does.
- A quotation that was saved by the first version prints as it did, with any notes and its old
  ending, until it's edited. Any edit, even Ctrl-O, brings it under today's rules, unless it quotes
  nothing but notes. Its warnings are today's from the start.
- A story.json that's damaged, or whose quotations don't match their transcripts, is refused and
  left as it is.
- A new story isn't started in a folder that already has an article.txt or a fact-check.html. After
  that, both are overwritten at each export.
- Ctrl-S writes story.json even if it's missing or damaged. Quitting writes it if it's missing, or
  if there are changes to save.
- No save replaces a readable story that differs from what this editor last read or saved, nor that
  story's article and sheet. That's a failed save, even on quitting with no changes. An older copy
  of my story differs, and the same story with its JSON spaced in another way doesn't. A story.json
  that the disk won't let the editor read is left too.
- If a save fails, the editor says so and keeps trying. Quitting after that prints the article.
- Undo doesn't reach back past the opening of the story. What's undone can be redone until the next
  edit, wherever the cursor is moved.
