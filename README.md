# regcache
A register cache for chips on slow buses. SPEC.md says what it's for, and NOTES.md has its rules.
