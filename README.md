# Favors Through Friends

A relay that lends volunteers' computers to each other's live jobs. SPEC.md says what it's for.
