# Notes

## Open questions about the spec
- **Does the limit bind the students too?** The spec only binds suggestions. A student may place a
  cow over the limit by hand, and the pair is marked. Nobody may overfill a lane.
- **What is "variety"?** It's taken to be gene diversity: the chance that two gene copies, drawn at
  random from next season's calves, don't come from the same ancestral copy.
- **Which average do exchanges lower?** That of the calves' inbreeding, with one calf for each cow
  that's in a bull's lane.

## Rules that must always hold
1. A calf's inbreeding counts every line of descent in the pedigree, and the shares of the ancestors
   responsible add up to it.
2. A missing parent is shown as unknown, and never makes two animals related.
3. A pedigree in which an animal is its own ancestor is rejected.
4. No bull ever has more cows than his capacity, and every cow is in exactly one lane.
5. No suggestion puts a cow with a bull over the chosen inbreeding limit.
6. A suggested exchange lowers the herd's average, and never by leaving a cow without a bull.
7. The saved pasture lists are what the board showed, and saving never destroys another file.
