# Reviews

## 2027-01-09, at 532d8e5
I read the program's code, and ran the built program on a terminal. I tried odd transcripts in each
layout, replacing in and around quotations, merging speakers and undoing it, a story that's cut short
or linked, and a 200,000-word turn. In 60 sittings of 250 random steps, with odd Unicode, corrections,
replacements and screens down to 1×1, nothing panicked, and each story reopened to the same article
and sheet. I found no bug in Ctrl-F. I didn't try first-version stories, kills or a full disk.

Inputs are written as strings, with `\n` for a line break.

### Bugs, worst first
1. **A cue's words vanish, and the cut has no mark.**
   - Input: `1\n00:00:01,000 --> 00:00:03,000\nAna: I would\n\n2\n00:00:03,000 --> 00:00:05,000\nnever say this:\n\n3\n00:00:05,000 --> 00:00:07,000\nAna: it is safe.\n`.
     Press Ctrl-T and Enter.
   - Right: the words are kept, or the file is refused (rules 2 and 4).
   - Seen: `“I would it is safe.”`, with no ellipsis or warning. "never say this:" isn't in the
     transcript's screen, the list of speakers or the sheet. README.md says to escape a false label,
     but nothing shows that there is one.
2. **A line that's only a name and a time is read as the last speaker's words.**
   - Input: `Sam Reed  0:01\nDid you falsify the tests?\n\nDr. Maria Okafor (Flint City Water Department)  0:04\nYes. I signed them myself.\n\nSam Reed  0:09\nThanks.\n`.
     Quote "I signed them myself."
   - Right: it's Okafor's, or the file is refused (rule 1). NOTES.md says that such a line is refused,
     and README.md only excuses a long name in a cue.
   - Seen: the sheet credits it to Sam Reed, with no warning. The same happens with the line
     `Maria Okafor, head of the water department  0:04`, and with `Maria Okafor (guest) 0:04`, which
     does it in a transcript with colons too.
3. **Two ordinary lines make a transcript with colons lose its speakers.**
   - Input: `Start  10:00\nEnd  10:45\n\nSam: Did you sign them?\nAna: No. I never saw them.\n`. Press
     Ctrl-T, Space, End and Enter.
   - Right: Sam and Ana are two speakers, or the file is refused (rule 1). NOTES.md's test for Otter's
     files does match this one, so that rule is at fault too.
   - Seen: one quotation by "End", `“Sam: Did you sign them? Ana: No. I never saw them.”` With
     `Day shift  6:00\nNight shift  18:00` in the middle of an answer, every turn above is dropped
     as a heading, and every turn below is "Night shift"'s. There's no message.
4. **Each export makes a private sheet readable by everyone, and breaks a link to it.**
   - Input: with a umask of 022, `chmod 600` a story's files, and then open it and quit.
   - Right: the sheet stays private, as story.json and article.txt do. It has unpublished speech.
   - Seen: fact-check.html is 644. And if it's a symbolic link into the checker's folder, the link is
     replaced without a word. After I cut "not", article.txt had `“It is … safe.”`, while the
     checker's copy still had `“It is not safe.”`
5. **The sheet leaves words out of a quotation that was typed by hand.**
   - Input: the prose `He said, “I told them "never again" and left.” She said, "The 6" pipe was not safe."`
   - Right: two entries with no source, each as it's printed (rule 5).
   - Seen: four entries, `“I told them "`, `" and left.”`, `"The 6"` and `"`. Neither "never again"
     nor "pipe was not safe" is on the sheet.
6. **Saving takes away a space that was just typed in brackets.**
   - Input: at the start of a quotation, type `the` and a space, press Ctrl-S, and type `water`.
   - Right: `[the water]`, as without the save.
   - Seen: `[thewater]`. A look at the transcript, by Ctrl-T and Escape, does the same.
7. **Ctrl-Z at a transcript's prompt suspends the program.**
   - Input: Ctrl-T, `g`, `Bo`, Ctrl-Z.
   - Right: it undoes or does nothing, as at Ctrl-F's questions. The help below says that ^Z undoes.
   - Seen: the shell says `Stopped`. Nothing is lost after `fg`.

### For the owner to decide
README.md or NOTES.md allows each of these. I tried them, and none gave a warning.
- **Should these be refused, since they quote the wrong person?**
  - `ANA: It leaked. Lawyer: We deny it.` and `ANA: It leaked.\nBo Li No comment.` are all Ana's.
  - A Zoom cue from `Dr. Maria Okafor (Flint City Water Department):` is the last speaker's.
  - A cue of `-Did you sign it?\n-Yes, I signed it.` is one person's. Subtitles often mark two speakers
    like that, but it's only refused with a space after the dash.
- **Should a false label's words come back?** With the cues `Ana: I would`, `never say: the water` and
  `is safe.`, renaming "never say" to Ana gives `“I would the water is safe.”` The sheet only shows
  those two words as the file's name for her.
- **Should warnings look beyond the sentence?** None of these is warned about:
  - `“it was safe.”` from `I never told Asst. Chief Lee that it was safe.`
  - `“5 is safe.”` from `I would not say well no. 5 is safe.`
  - `“It is safe."”` from `I never said "It is clean. It is safe."`
- **Should more of a caption's escapes be decoded?** `“it is safe.”` from `I don&#39;t think it is safe.`
  has no warning, since that isn't seen as "don't". `&nbsp;` is left as it is too.
- **Should a time on a line of its own count as a time?** Without brackets it's speech, so
  `00:00:01\nANA: It is safe.\n00:40:00\nANA: We drank it.` gives `“It is safe. 00:40:00 We drank it.”`
  with no jump. In Otter's text, the words after such a line stay the last speaker's.
- **Should a score be a note?** `The vote was lopsided (12:10) and we lost.` is quoted without it, and
  with no ellipsis.
- **Should indented turns at the top be a heading?** `  Ana: It is not safe.\n  Bo: It is.\nSam: Thanks.`
  loses its first two turns. Further down, an indented name is refused.
- **Should look-alike brackets be refused?** `[x］ I lied ［y]` can be put in a quotation, where "I lied"
  looks spoken.
- **Should the sheet list prose in other quotation marks?** `‘it leaked’` and `«no»` aren't on it.
- **Should Ctrl-F find text that looks the same?** It passes over a pasted "José" with a separate
  accent, and "per cent" with a no-break space, and doesn't count them as left.
- **Should captions with no punctuation be split?** Each quotation's original is then the whole file,
  which the sheet repeats for each. With 11 quotations on the screen, a key takes about 50 ms for
  11,000 words of captions, and a second for 200,000.
