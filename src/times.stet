// The times in a transcript.
