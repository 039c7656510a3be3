# Assay Plate Worksheet

A full-screen terminal program, shaped like a 96-well plate, that turns well readings into
concentrations. NOTES.md has its rules.
