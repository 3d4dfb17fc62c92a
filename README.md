# midterm

A subscription billing service, on Postgres, that turns midterm changes into exact charges and credits. SPEC.md describes it, and NOTES.md has its rules.
