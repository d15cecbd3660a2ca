# classplan

Decides which German classes can open and who gets a place. SPEC.md describes it.
