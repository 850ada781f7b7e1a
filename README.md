# Mobile Home Move-In Plan

A full-screen terminal program for planning how to tow a long home to its lot. SPEC.md describes it.
