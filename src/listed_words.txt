# The editor warns when a cut removes one of these words. Case and punctuation are ignored.

# Denials
not no never none nobody nothing nowhere neither nor without cannot
ain't aren't can't couldn't didn't doesn't don't hadn't hasn't haven't isn't
mightn't mustn't needn't oughtn't shan't shouldn't wasn't weren't won't wouldn't

# Conditions
if unless except until although but only

# Doubts
hardly barely scarcely rarely almost allegedly maybe perhaps possibly probably might
