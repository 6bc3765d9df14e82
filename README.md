# pipelining
Call the result of a remote call before it arrives. SPEC.md says what this package is for, and
NOTES.md has its rules.
