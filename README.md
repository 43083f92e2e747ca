# uplink
Moves a bakery's traffic to a metered cellular link when its broadband is sick. SPEC.md says what it's for, and NOTES.md lists its rules.
