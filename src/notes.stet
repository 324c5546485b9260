// Tells a transcriber's notes from speech.
