# handoff
A simulated cluster that keeps museum conservation records, with hinted handoff. See SPEC.md.
