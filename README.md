# Song Rights Share Register

A library for Go that records who owns what fraction of each song, by territory and period. SPEC.md has the brief, and NOTES.md has the rules.
