# Reviews

## 2027-01-09, at 532d8e5
I read the program's code, and ran the built program on a terminal. I tried odd transcripts in each
layout, replacing in and around quotations, merging speakers and undoing it, a story that's cut short
or linked, and a 200,000-word turn. In 60 sittings of 250 random steps, with odd Unicode, corrections,
replacements and screens down to 1×1, nothing panicked, and each story reopened to the same article
and sheet. I found no bug in Ctrl-F. I didn't try first-version stories, kills or a full disk.

Inputs are written as strings, with `\n` for a line break. In both reviews, a finding that has since
been fixed is marked *Fixed*.

### Bugs, worst first
1. **A cue's words vanish, and the cut has no mark.** *Fixed.*
   - Input: `1\n00:00:01,000 --> 00:00:03,000\nAna: I would\n\n2\n00:00:03,000 --> 00:00:05,000\nnever say this:\n\n3\n00:00:05,000 --> 00:00:07,000\nAna: it is safe.\n`.
     Press Ctrl-T and Enter.
   - Right: the words are kept, or the file is refused (rules 2 and 4).
   - Seen: `“I would it is safe.”`, with no ellipsis or warning. "never say this:" isn't in the
     transcript's screen, the list of speakers or the sheet. README.md says to escape a false label,
     but nothing shows that there is one.
2. **A line that's only a name and a time is read as the last speaker's words.** *Fixed.*
   - Input: `Sam Reed  0:01\nDid you falsify the tests?\n\nDr. Maria Okafor (Flint City Water Department)  0:04\nYes. I signed them myself.\n\nSam Reed  0:09\nThanks.\n`.
     Quote "I signed them myself."
   - Right: it's Okafor's, or the file is refused (rule 1). NOTES.md says that such a line is refused,
     and README.md only excuses a long name in a cue.
   - Seen: the sheet credits it to Sam Reed, with no warning. The same happens with the line
     `Maria Okafor, head of the water department  0:04`, and with `Maria Okafor (guest) 0:04`, which
     does it in a transcript with colons too.
3. **Two ordinary lines make a transcript with colons lose its speakers.**
   - Input: `Start  10:00\nEnd  10:45\n\nSam: Did you sign them?\nAna: No. I never saw them.\n`. Press
     Ctrl-T, Space, End and Enter.
   - Right: Sam and Ana are two speakers, or the file is refused (rule 1). NOTES.md's test for Otter's
     files does match this one, so that rule is at fault too.
   - Seen: one quotation by "End", `“Sam: Did you sign them? Ana: No. I never saw them.”` With
     `Day shift  6:00\nNight shift  18:00` in the middle of an answer, every turn above is dropped
     as a heading, and every turn below is "Night shift"'s. There's no message.
4. **Each export makes a private sheet readable by everyone, and breaks a link to it.**
   - Input: with a umask of 022, `chmod 600` a story's files, and then open it and quit.
   - Right: the sheet stays private, as story.json and article.txt do. It has unpublished speech.
   - Seen: fact-check.html is 644. And if it's a symbolic link into the checker's folder, the link is
     replaced without a word. After I cut "not", article.txt had `“It is … safe.”`, while the
     checker's copy still had `“It is not safe.”`
5. **The sheet leaves words out of a quotation that was typed by hand.**
   - Input: the prose `He said, “I told them "never again" and left.” She said, "The 6" pipe was not safe."`
   - Right: two entries with no source, each as it's printed (rule 5).
   - Seen: four entries, `“I told them "`, `" and left.”`, `"The 6"` and `"`. Neither "never again"
     nor "pipe was not safe" is on the sheet.
6. **Saving takes away a space that was just typed in brackets.**
   - Input: at the start of a quotation, type `the` and a space, press Ctrl-S, and type `water`.
   - Right: `[the water]`, as without the save.
   - Seen: `[thewater]`. A look at the transcript, by Ctrl-T and Escape, does the same.
7. **Ctrl-Z at a transcript's prompt suspends the program.**
   - Input: Ctrl-T, `g`, `Bo`, Ctrl-Z.
   - Right: it undoes or does nothing, as at Ctrl-F's questions. The help below says that ^Z undoes.
   - Seen: the shell says `Stopped`. Nothing is lost after `fg`.

### For the owner to decide
README.md or NOTES.md allows each of these. I tried them, and none gave a warning.
- **Should these be refused, since they quote the wrong person?**
  - `ANA: It leaked. Lawyer: We deny it.` and `ANA: It leaked.\nBo Li No comment.` are all Ana's.
  - A Zoom cue from `Dr. Maria Okafor (Flint City Water Department):` is the last speaker's.
  - A cue of `-Did you sign it?\n-Yes, I signed it.` is one person's. Subtitles often mark two speakers
    like that, but it's only refused with a space after the dash.
- **Should a false label's words come back?** With the cues `Ana: I would`, `never say: the water` and
  `is safe.`, renaming "never say" to Ana gives `“I would the water is safe.”` The sheet only shows
  those two words as the file's name for her.
- **Should warnings look beyond the sentence?** None of these is warned about:
  - `“it was safe.”` from `I never told Asst. Chief Lee that it was safe.`
  - `“5 is safe.”` from `I would not say well no. 5 is safe.`
  - `“It is safe."”` from `I never said "It is clean. It is safe."`
- **Should more of a caption's escapes be decoded?** `“it is safe.”` from `I don&#39;t think it is safe.`
  has no warning, since that isn't seen as "don't". `&nbsp;` is left as it is too. *Fixed.*
- **Should a time on a line of its own count as a time?** Without brackets it's speech, so
  `00:00:01\nANA: It is safe.\n00:40:00\nANA: We drank it.` gives `“It is safe. 00:40:00 We drank it.”`
  with no jump. In Otter's text, the words after such a line stay the last speaker's. *Fixed in
  Otter's text only.*
- **Should a score be a note?** `The vote was lopsided (12:10) and we lost.` is quoted without it, and
  with no ellipsis.
- **Should indented turns at the top be a heading?** `  Ana: It is not safe.\n  Bo: It is.\nSam: Thanks.`
  loses its first two turns. Further down, an indented name is refused.
- **Should look-alike brackets be refused?** `[x］ I lied ［y]` can be put in a quotation, where "I lied"
  looks spoken.
- **Should the sheet list prose in other quotation marks?** `‘it leaked’` and `«no»` aren't on it.
- **Should Ctrl-F find text that looks the same?** It passes over a pasted "José" with a separate
  accent, and "per cent" with a no-break space, and doesn't count them as left.
- **Should captions with no punctuation be split?** Each quotation's original is then the whole file,
  which the sheet repeats for each. With 11 quotations on the screen, a key takes about 50 ms for
  11,000 words of captions, and a second for 200,000.

## 2027-01-09, at cfab630
This looks where the review above didn't, and the code hasn't changed since. I read it, and ran the
built program on a terminal. These showed no bug:
- **Older stories.** I built four earlier commits, and wrote 900 stories in them with random keys. Each
  printed as it had when I opened it, moved through it and corrected its speakers. After more random
  edits, each reopened to the same article and sheet.
- **Kills.** Four signals and a closed terminal each saved the last keys. 25 `kill -9`s around saves
  left a story that opened.
- **A full disk,** imitated by a limit on file size. It said so, kept the old story, saved once there
  was room, and otherwise printed the article on quitting.
- **Size.** A paste of a million words takes 1.4 s. With Ctrl-O on a join across 200,000 words, each
  key takes 0.3 s.

I also tried moving a story while it's open, more kinds of label and pause, and retyping. I didn't try a
power cut or a network disk. The bugs are numbered on from those above.

### Bugs, worst first
8. **An editor whose folder was renamed overwrites the next story of that name.** *Fixed.*
   - Input: start a story `s`, type `One`, and leave it open. In another terminal, run `mv s old`, start
     a new story `s` from another transcript, write in it, and quit. Type `!` in the first editor.
   - Right: the new story is left alone, or was refused (rule 6, and only one editor can have a story
     open). NOTES.md lets Ctrl-S write over another program's file, but I didn't press it there.
   - Seen: within two seconds `s/story.json` is the first story, `One!`. The new article and its copy of
     the transcript are gone, and quitting overwrites its article.txt too. Both editors exit with 0.
     If the first editor already had unsaved keys, it does this with no key pressed. And after
     `mv s old; cp -r old s`, two editors can have `s` open.
9. **A pause written as spaced dots hides a cut "never".** *Fixed.*
   - Input: `ANA: I would never . . . say that it is safe.` Select from "say" to the end, and quote it.
   - Right: `A cut removes “never”.`, as with `never ... say` (rule 4). NOTES.md says that a sentence
     ends at its `.`, so that rule is at fault too.
   - Seen: `“say that it is safe.”`, with no warning. Enter on that sentence gives
     `“. say that it is safe.”` A transcriber's doubt also ends a sentence: `“I thought it was safe.”`
     from `ANA: I never told [Lee?] I thought it was safe.` has no warning.
10. **A note or a time on a label becomes part of the name, so warnings are lost.**
    - Input: `ANA: I would not\nSAM: Go on.\nANA [laughs]: say it is safe.\n`. Quote "say it is safe."
    - Right: it's Ana's sentence, with a warning for "not" (rule 4), or the file is refused. A note
      leaves no mark, and the same label in a cue is read as Ana's.
    - Seen: no warning, and the speaker is "ANA [laughs]". So it is with `[laughs] ANA:`. With labels
      such as `[00:00:03]ANA:`, `ANA(00:03):` or `[00:00:03,000] ANA:`, every turn has a speaker of its
      own and no time. Merging them doesn't bring the times back, so `[00:00:01]ANA: It is safe.` and
      `[00:40:03]ANA: We drank it.` are then joined with no warning.
11. **"dr." or "mr." in small letters ends a sentence, and hides a cut "never".** *Fixed.*
    - Input: `BO: i never told dr. lee it was safe.` Select from "it" to the end, and quote it.
    - Right: a warning, as with "Dr." NOTES.md says that a sentence goes on past a title, and README.md
      only excuses a rare abbreviation.
    - Seen: `“it was safe.”`, with no warning. "mr." in a caption does the same.
12. **A retyped word keeps its marks if it was next to a hyphen or in single quotation marks.**
    - Input: quote `ANA: I would not-- say so.`, cut "not--", type `not` and a space, and press Enter.
    - Right: it's restored, as `not—` and `"not"` are (rule 3, and "punctuation may be left off").
    - Seen: `“I would [not] … say so.”`, still with `A cut removes “not”.` The same goes for `not-`,
      `not–`, `'not'` and `‘not’`.
13. **A comma or full stop after the last word vanishes if typing goes on.**
    - Input: quote the first three words of `ANA: It rose 3 points.`, and type `.5` after the "3".
    - Right: the dot is printed, in brackets if it no longer closes the quotation.
    - Seen: `“It rose 3 [5]”`. Typing `, she says` after "safe" gives `“It is safe [she says]”`.

Bug 1 isn't only in captions. From `ANA: It is safe.\n\nOFF THE RECORD:\n\nANA: I lied.\n` I got
`“It is safe. I lied.”` with no mark, and "OFF THE RECORD" isn't on the sheet. *Fixed.* Bug 5 also happens when a
hand-typed quotation has a line break or a linked quotation in it. Pasting `“We knew it\nwas poisoned.”`
lists only `“We knew it`.

### For the owner to decide
README.md or NOTES.md allows each of these, or doesn't say. I tried them, and none gave a warning.
- **Should an autosave write over a story.json that has changed?** If a newer one arrives, as from a
  synced laptop, one key in an open editor replaces it. *Fixed.*
- **Should `ANA (cont'd):` be Ana?** It's a second speaker, so `“say it is safe.”` from
  `ANA: I would not\nSAM: Go on.\nANA (cont'd): say it is safe.` has no warning for "not".
- **Should a quotation be cited at its first quoted word?** The sheet's heading has the start of its
  original. In captions with no punctuation, words from 00:02:01 were cited at the first cue, 00:00:01.
- **Should a quotation that's split by "she said" be checked as one?** The halves of
  `“It is safe.” she said. “We knew.”` can be far apart, with a question between them.
- **Should clock times be read?** `[10:15 AM] ANA:` and `[11:50 AM] ANA:` are 95 seconds apart, so they
  join freely, and the speaker is "AM] ANA".
- **Should these be refused, since they put unspoken words in a quotation?**
  - YouTube's rolling captions repeat each line: `“it is not it is not it is not safe to drink”`.
  - With two Otter exports in one file, the first's footer and the second's heading are speech.
  - With a title above a SubRip file's first cue, the later cues' numbers and times are speech.
- **Should SubRip have WebVTT's identifiers and notes?** In a hand-edited file, a line of speech after a
  blank one is dropped if it's just above a cue's times, or begins with `NOTE`. That gave
  `“I would say so.”` with "never" missing and no ellipsis.
- **Should a short terminal keep a row for the article?** At 80×12, a quotation with a long original and
  two warnings leaves none.
