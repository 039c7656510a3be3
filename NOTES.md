# Notes

## Open questions about the spec
- **What is "the standards' range"?** It could be their readings or their concentrations, and the
  two differ when the line misses a standard. A well has to be inside both to get a concentration.
- **What if only some of a specimen's wells are in range?** Its value is the mean of those that are,
  which suits a specimen run at several dilutions, but leans toward the middle of the range
  otherwise. A specimen with none has no value and isn't in n. The figure data counts both cases.
- **When does a well "disagree with its repeats"?** When it's more than 10% from their median. She
  can change the 10%.
- **Which "spread"?** The figure data has both the sample SD and the SEM, across specimens.

## Rules that must always hold
1. Repeated wells from one specimen count once in n, and weigh as one specimen in the mean.
2. A reading outside the standards' range is labeled, and never turned into a concentration.
3. An excluded well keeps its original reading, and has a reason.
4. An excluded well's reading affects no result, and no result on the screen is stale.
5. Every exclusion is in the figure data, and no well leaves a result without the data saying so.
6. My work isn't lost, and the program doesn't overwrite a file that isn't its own.
