# import-guard

Stops a bad import early. SPEC.md says what it is for.
