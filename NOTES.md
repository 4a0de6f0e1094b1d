# Notes

## Open questions about the spec

- **Is a plot's code what its stake's barcode holds?** The breeder may give each plot a separate
  `stake`, which scorers are never sent. Without one the barcode is the code, and a scorer could
  type that in from anywhere.
- **Should the scorer be told which plots are empty?** They aren't. They report an empty plot like
  any other, which is the best landmark that the service has.
- **What if a stake is missing?** The walk goes on without it, and no score is moved.

## Rules that must always hold

1. A score is never moved to another plot without a stake scan that confirms the slip.
2. What a scorer entered is never changed or removed.
3. Each plot ends with one accepted value or a reason for each trait, and no entry counts for two
   plots.
4. A scorer is never sent a variety name, an earlier measurement or a rating, even their own.
5. Only a trial's breeder sees its data, and only a walk's scorer answers for it.
6. An answer that's sent twice counts once, so the service never causes a slip itself.
