# Welds You Are Cleared For

An HTTP job board for a college's welding workshop. SPEC.md has the brief, and NOTES.md the rules.
