# Notes

## Open questions about the spec
- **Does trimming the start or the end of a quotation leave an ellipsis?** The spec only requires
  marks for internal omissions, so it doesn't. Such a trim is still checked for listed words.
- **Does a bracketed word that stands in for a cut one need an ellipsis too?** Many magazines print
  only the brackets. The spec says that every internal omission is marked, so both are printed.
- **How far apart are "distant" remarks?** More than 40 words, or any distance if someone else spoke
  in between.

## Rules that must always hold
1. Nobody is quoted as saying what they didn't. Every word outside brackets is in the transcript, in
   the same order, and from the one speaker.
2. No cut is hidden. Wherever words are missing from the inside of a quotation, there's an ellipsis.
3. When I put the original words back, the marks that I no longer need go away.
4. I'm warned whenever a cut removes a listed word or joins distant remarks.
5. The fact-checker's sheet has every quotation, exactly as it's printed, beside the source around it.
6. I don't lose my writing, and a saved quotation stays tied to the words that I pulled.
