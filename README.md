# Running Citation Resolver

A library for Rust programs that ties the shorthand citations in a legal brief to the cases they mean. SPEC.md describes it, and NOTES.md lists its rules.
