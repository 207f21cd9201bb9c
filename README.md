# sitefit

A Stet package that finds every valid site for an odd-shaped building at once. SPEC.md says what it's for, and NOTES.md has its rules.
