# Notes

## Open questions
- **Should a code that no record uses still merge categories?** Here it does, since SPEC.md says that no site's code is ever divided. So the grouping depends on the codebooks alone, and doesn't shift as records arrive. A site can remove a code that it doesn't use.
- **What does a site's codes "cost"?** Here it's the number of categories that the other selected sites would gain without it. Two sites with the same coarse code hide each other by that measure, so ties are settled by how much a site's codes merge by themselves.
- **Should small counts be hidden?** Here they aren't, since every record has to land in the table. A cell of one record shows that farm's answers, without its id, to everyone in the survey.

## What must always hold
1. None of my site's codes is ever divided between two pooled categories.
2. The grouping is the finest there is: nothing is merged unless some selected site's codes force it.
3. Dropping a site from my selection never makes the grouping coarser.
4. Every record that I selected is counted exactly once, under one category or one stated kind of missing answer for each variable.
5. A record that was accepted is never lost, counted twice or left with a code that means nothing.
6. Only my site's partners and the survey's coordinators can read my site's records, or change them or its codes. Nobody outside the survey sees any of it.
