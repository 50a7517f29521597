# Finalizing a forked history

A finality protocol in the style of GRANDPA, with a simulated network to run it on. SPEC.md has the brief, and NOTES.md the rules.
