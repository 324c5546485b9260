# Notes

## Open questions about the spec
None.

## Rules that must always hold
1. Nobody is quoted as saying what they didn't. Every word outside brackets is in the transcript, in
   the same order, and from the one speaker.
2. No cut is hidden. Only a transcriber's note can be left out of the inside of a quotation without
   an ellipsis.
3. When I put the original words back, the marks that I no longer need go away.
4. I'm warned whenever a cut removes a listed word from a sentence that I quote, even an interrupted
   one, and whenever a quotation joins distant remarks.
5. The fact-checker's sheet has every quotation, exactly as it's printed, beside the source around it.
6. I don't lose my writing, and a saved quotation stays tied to the words that I pulled. A story
   that an earlier version saved opens with every quotation printed as it was, even if its
   transcript would now be refused or read differently.
7. No correction of a speaker, or undoing of one, changes how a quotation prints or leaves it quoting
   two speakers.
8. The sheet never hides whom the file gave any words that it shows.
9. One Ctrl-Z undoes a whole replacement, and one Ctrl-Y redoes it.
10. The number that I'm told is the number of replacements that were made.
11. An editor never writes over a story that it didn't read or save.

## Other rules
Sentences and warnings
- A quotation's original is the whole sentences that it touches, and all that's between them. Pulling
  part of a sentence counts as cutting the rest.
- A sentence ends at its `.`, `?` or `!`, or where others say more than ten words before its
  speaker's next. But it goes on past these, even across an interruption or within one:
  - an initial, a title or a common abbreviation, and mr., mrs., ms., dr. and prof. in any case
  - a number or a capitalized or quoted word if a small letter or a digit follows, as in "Yahoo!
    staff" or "No. 5"
  - a pause, which is `...` or three or more spaced dots of one speaker's. The first and last may touch
    a word, as in "safe. . . . We"
  - a `?` just before a closing square or round bracket, as in `[Lee?]`
- A listed word is found whatever its case, its punctuation or the shape of its apostrophe, and at
  the start of a contraction such as "nobody's". One in brackets doesn't lift a warning, and another
  speaker's doesn't raise one.
- A time on a label, on a cue or in a note is a jump if it's earlier than the one before, or later by
  more than two minutes plus a second for each word that anyone spoke between them. Two parts are
  minutes and seconds. Fractions count, a fourth part (frames) doesn't, and a time that can't be read
  is skipped. A jump adds no ellipsis.
- A join has one warning, which names the times of its jumps if that's its only fault.
- A warning never blocks an edit or an export. The panel has up to four rows for them. If they need
  more, its last row says how many aren't shown in full, and the sheet has them all.

Editing
- A selection that crosses turns quotes only the speaker of the word where it was started.
- A quoted word is cut whole, with its punctuation. A quotation always keeps at least one.
- A trimmed start or end has no ellipsis. A bracketed word that stands in for a cut one keeps its
  ellipsis.
- Brackets can't be typed or pasted into a quotation.
- A comma or a full stop that's typed after the last word replaces its `.`, `,`, `;` or `:` with no
  brackets, and needs none after `%` or after an apostrophe that follows a letter. A title, an
  initial or a known abbreviation keeps its dot before a comma, even in "Plan B.,", and gets no second
  full stop. Any other punctuation that's typed is bracketed, and no other is ever replaced.
- Retyped words are restored at the next space, or when the cursor leaves them, if they repeat the
  start or the end of the cut, apart from an interruption of their sentence. Case has to match,
  punctuation may be left off, and a straight apostrophe matches a curly one. Words from the middle
  of a cut stay in brackets, and can be restored with Ctrl-T. Last words that are retyped with a
  closing comma or full stop are restored when the cursor leaves them.
- If a correction or the opening of a story makes bracketed words repeat a cut, they stay in brackets
  until that quotation is next edited.
- Undo doesn't reach back past the opening of the story. What's undone can be redone until the next
  edit, wherever the cursor is moved.

Replacing
- A match is exactly what I typed, within one paragraph as it's printed. Matches are taken from left
  to right and don't overlap, and what's put in isn't searched again. These aren't matches, so they
  aren't counted as left either:
  - text that begins or ends between two letters or digits. An accent is part of its letter
  - text that ends between the n and the apostrophe of "n't", in any case and with either apostrophe
  - text that begins or ends at a digit that a comma or a dot joins to a digit outside it
- Prose is mine to replace even in quotation marks that I typed. What I've taken out with Ctrl-K isn't
  searched.
- A line break in a replacement becomes a space.
- Replacing in brackets is a finished edit of that quotation. Words that now repeat a cut are
  restored, spaces are evened out and empty brackets go.
- An empty first answer cancels. If there's no match, I'm told. Replacing words with themselves counts
  as an edit.
- The cursor stays beside the text that it was at. If that was replaced, it goes to the end of the
  replacement. A cursor just before a match is at it.

Where a turn begins
- A file is captions if it begins with `WEBVTT`, or with a number and then a line with `-->`. Otherwise
  it's Otter's if it has two or more name lines, and text with colons if it doesn't.
- In text with colons, a label is what's before a line's colon, if that's capitalized or is a name
  that's been used.
- Otter's name line is just a name of up to six words, two or more spaces and a time. The name can be
  in any case but has no colon, and the time has no brackets. A last line that begins `Transcribed by`
  isn't speech.
- In captions, each cue and each `<v Name>` begins a turn. A label is up to six words, in any case,
  before a colon on the cue's first line. A cue is cited by its start and the line that has its times.
- Names are compared without case, and otherwise have to be spelled alike to be one speaker.
- Lines above the first turn are a heading, and aren't imported. In text with colons, so is a label
  with nothing after it above the first spoken word. If such a heading's last line is just a time in
  brackets, it's the time of a first turn that has none.

Files that are refused
- A refusal names one line. Each layout makes its checks in a fixed order, so with two faults that may
  be the later line.
- A line is refused if it may begin a turn but isn't a label or a name line. That's one that:
  - is only a name and a time, or begins with `>>`, with `Q.` or with a speaker's name in capitals
  - is a speaker's name in any case, alone or before a semicolon, a dash or a tab
  - outside captions, once turns have begun, follows a blank line and is words and then a bare time.
    That's written as in a note, with no brackets and no punctuation after it
  - in Otter's text, is only a bare time, whatever is above it
  - in captions, begins with a dash and a space, or begins a cue like "No. Bo:", where a sentence ends
    before a speaker's name or capitals
  - in text with colons, begins with `Speaker`, a number, a colon and a digit. That's so in any case,
    indented or after a time, and even above the first turn
- In text with colons, words and a colon at the start of a line are refused if they may or may not be
  a label:
  - Words that aren't a label only count as speech if a sentence ends among more than 20 of them, or if
    they start in small letters, carry on an unfinished sentence from the line above, and are indented
    or more than six.
  - An indented name is unclear, and so is one like "No. Bo" in which a sentence ends, unless it's known
    or is all in capitals.
  - A label looks wrapped if the line above it has 45 characters or more and stops in mid-sentence.
    It's then refused, unless it's in capitals, has a time, or is spelled the same way on another turn.
- Any other colon is speech, unless it follows a speaker's name or its sentence up to there is all
  capitals. That sentence is judged on its own line, so "EPA: no" is refused even after a line that
  ends "I told the". In text with colons, a colon is also refused if it:
  - follows two words in capitals, or is in brackets that don't begin with a small letter
  - ends a sentence that's a speaker's name or several capitalized words, perhaps with a description
    after a comma or a bracket
- A name before a colon is refused if it has no words or note on any of its turns, which include the
  cues with no name that follow it.
- After the first cue, text that's in no cue and no NOTE, STYLE or REGION block is refused, since
  dropping it could hide a cut. So is a cue with no blank line between it and another cue or one of
  those blocks.
- A file that has only notes is refused as having no speech.

What counts as speech
- In captions only a cue's text is speech, without WebVTT's and SubRip's tags. Anything else in angle
  brackets, such as `<inaudible>`, may stand for speech, and is treated as words.
- A cue's `&amp;`, `&lt;`, `&gt;`, `&quot;`, `&apos;`, `&nbsp;` (as a space) and codes such as `&#39;` or
  `&#x27;` are decoded. A code for a control, format, private or unassigned character, or for a line
  break, stays as it's written. What's decoded can be part of a label or a note, but is never decoded
  again and never becomes a tag.
- A transcriber's `[ ]` become `( )`, and `…` becomes `...`, so those marks are always the writer's.
  The backslash of `\:` is dropped.
- A note needn't have spaces around it, and may have them inside its brackets. One that's straight
  after another opening bracket, as in "((laughs))", is read as speech.
- A time in a note has two digits below 60 after each colon, so "(3:1)" is speech.
- Punctuation straight after a note goes to the turn's word before it. If there's no such word, or
  it ends in `.`, `,`, `;`, `:`, `?`, `!` or a dash already, the punctuation stays with the note. A
  closing quotation mark or bracket goes to the word either way.
- A turn that's only notes doesn't count as someone speaking. It's shown under whoever has most of the
  words that the file gave its speaker.

Putting speakers right
- `s` lists those who have words, in the order that they first speak. It stays open after a renaming.
- `g` gives away only one speaker's words.
- A name that the transcript has keeps its spelling, so renaming ANA to Ana changes nothing. The file's
  own names always count, even with no words left. Escape or a blank name changes nothing.
- A refused correction names its paragraph as the sheet numbers them.
- Undoing a merge works even if it splits a quotation that's been taken out. Ctrl-U is then refused
  until those words have one speaker again.
- A sentence that I pulled and then trimmed away stays in the original, whoever it's given to.
- In a transcript, Ctrl-Z and Ctrl-Y only reach corrections, since an edit to the article can't be seen
  there.

The sheet
- It shows at least 50 words of the transcript on each side of an original, where there are that many.
- A quotation's heading has the file's name for its speaker too, if that differs. Giving the words
  back removes it.
- Prose in double quotation marks is listed as having no source.

Opening and saving
- Only one editor can have a story open. Ctrl-C quits as Ctrl-Q does.
- A transcript that has changed, or would now be read differently, is added as a second one, such as
  "ana.txt (2)". Existing quotations stay tied to the first. Otherwise, naming the same file again adds
  nothing, and keeps its corrections.
- A quotation that the first version saved keeps its notes and its old ending until it's edited, and
  its notes go with its words in a correction. Any edit, even Ctrl-O, brings it under today's rules,
  unless it quotes nothing but notes. Its warnings are today's from the start.
- A quotation that was saved with part of a sentence as its original gets the rest when it's opened.
- A story.json that's damaged, or whose quotations don't match their transcripts, isn't opened, and is
  left as it is.
- A new story isn't started in a folder that already has an article.txt or a fact-check.html. After
  that, both are overwritten at each export.
- While a story is open, any save writes story.json even if it's missing or damaged. Ctrl-S always
  saves, and quitting does if the file is missing or there are changes.
- Another story is any readable one that differs from what this editor last read or saved. An older
  copy of my story differs, and the same story with its JSON spaced in another way doesn't. Finding
  one is a failed save, even on quitting with no changes. A story.json that the disk won't let the
  editor read is left too.
