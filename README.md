# tmquote
Prices a translation job by how much of it has been translated before. SPEC.md has the brief.
